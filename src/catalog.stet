// All of the parts lists, with parts numbered from 0 so that a plan can be expanded through them
// quickly. It's built from the stored rows when it's needed, and never saved.
import time { Date }
import ./parts { Lines, PartNumber, Quantity }
import ./timeline { Timeline }

// A part's position in one Catalog.
pub type PartId = Size

pub data Use { part: PartId, quantity: Quantity }

// A part that has no list is bought.
pub data Part { number: PartNumber, list: Timeline<List<Use>>? = none }

pub type Catalog { pub readonly parts: List<Part> = [], ids: Map<PartNumber, PartId> = Map() }

pub fn Catalog.new() -> Catalog { Catalog {} }

pub fn Catalog.find(self, number: Str) -> PartId? { @ids.get(number) }

fn Catalog.find_or_add(edit self, number: PartNumber) -> PartId {
  if @find(number) is some(id) { return id }
  @ids[number] = @parts.size
  @parts.push(Part { number })
  @parts.size - 1
}

pub fn Catalog.add_list(edit self, assembly: PartNumber, versions: Timeline<Lines>) {
  id = @find_or_add(assembly)
  list = versions.map(lines => {
    lines.map(line => Use { part: @find_or_add(line.part), quantity: line.quantity })
  })

  @parts[id].list = list
}

// What goes into one of a part on a day, which is nothing if it's bought.
pub fn Catalog.uses_on(self, part: PartId, day: Date) -> List<Use> {
  list = @parts[part].list else return []
  list.on(day)
}
