// Builds a Catalog from the stored rows.
part of state

// Whether a catalog has every committed substitution, on its group's day, and no others.
pub spec fn State.has_changeovers_of(self, catalog: Catalog) -> Bool {
  (every id: Text {
    if @changes.row(id) is some(change) {
      every group in change.groups { group.is_in(catalog) }
    }
  })
    and every part: PartNumber {
      if catalog.is_old(part) { @has_replaced(part) }
    }
}

spec fn State.has_replaced(self, part: Str) -> Bool {
  any id: Text {
    @changes.row(id) is some(change) and any group in change.groups { group.has_replaced(part) }
  }
}

pub fn State.catalog(self) -> Catalog {
  claim @has_changeovers_of(result)

  // It has every stored list, as it was written, and no others.
  claim every assembly: PartNumber {
    if @lists.row(assembly) is some(versions) {
      result.has_list(assembly, versions)
    } else {
      not result.is_assembly(assembly)
    }
  }

  var catalog = @changeovers()
  for row in @lists.all() {
    invariant @has_changeovers_of(catalog)
    invariant every assembly: PartNumber {
      if @lists.row(assembly) is some(versions) {
        catalog.has_list(assembly, versions) or _rest.rows_left().has(assembly)
      } else {
        not catalog.is_assembly(assembly)
      }
    }

    _ = catalog.add_list(row.key(), row.value())
  }

  catalog
}

// A catalog with every committed group, and no lists yet.
pub fn State.changeovers(self) -> Catalog {
  claim @has_changeovers_of(result)
  claim every part: PartNumber { not result.is_assembly(part) }

  var catalog = Catalog()
  for row in @changes.all() {
    invariant every part: PartNumber {
      not catalog.is_assembly(part) and (if catalog.is_old(part) { @has_replaced(part) })
    }

    invariant every id: Text {
      if @changes.row(id) is some(change) {
        (every group in change.groups { group.is_in(catalog) }) or _rest.rows_left().has(id)
      }
    }

    prove @changes.row(row.key()) == row.value()
    add_committed(edit catalog, row.value().groups)
  }

  catalog
}

fn add_committed(edit catalog: Catalog, groups: [Group]) {
  claim catalog.keeps_substitutions_of(old catalog)
    and every group in groups { group.is_in(catalog) }
  claim every part: PartNumber {
    catalog.is_assembly(part) == (old catalog).is_assembly(part)
      and catalog.is_old(part)
        == ((old catalog).is_old(part) or any group in groups { group.has_replaced(part) })
  }

  for done, group in groups {
    invariant catalog.keeps_substitutions_of(old catalog)
      and every i in 0..done { groups[i].is_in(catalog) }
    invariant every part: PartNumber {
      catalog.is_assembly(part) == (old catalog).is_assembly(part)
        and catalog.is_old(part)
          == ((old catalog).is_old(part) or any i in 0..done { groups[i].has_replaced(part) })
    }

    if group.committed is some(commitment) {
      catalog.add_group(group.together, commitment.changeover) catch _ {
        panic("each commit's proposal has added its groups to the others")
      }
    }
  }
}
