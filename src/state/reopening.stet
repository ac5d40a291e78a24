// Applies feeding.stet's check on a reopening to all of the stored changes.
part of state

// Whether another change's group relies on one that reopening this change would take back.
spec fn State.is_relied_on(self, id: Text, today: Date) -> Bool {
  @changes.row(id) is some(reopened) and any other: Text {
    other != id and @changes.row(other) is some(change) and any later in change.groups {
      any taken in reopened.groups { relies_on(@changeovers(), later, taken, today) }
    }
  }
}

fn State.check_reopening(self, id: Text, today: Date) {
  claim fails == @is_relied_on(id, today)

  own = @changes.get(id)?.groups else panic("whoever decides on an update has found its change")
  var others = List<Group>()
  for row in @changes.all() {
    invariant every group in others {
      any other: Text {
        other != id and @changes.row(other) is some(change) and change.groups.has(group)
      }
    }

    invariant every other: Text {
      if other != id and @changes.row(other) is some(change) {
        (every group in change.groups { others.has(group) }) or _rest.rows_left().has(other)
      }
    }

    if row.key() != id { others.extend(row.value().groups) }
  }

  feeding.check_reopening(@changeovers(), own, others, today)
}
