// Numbers the names of one kind, such as the locks', in the order that the trace first uses them.
// Each user wraps the numbers in an id type of its own, so that two kinds can't be mixed up.

// A Set keeps its keys in order, so it finds both the number for a name and the name for a number.
pub type Names { set: Set<Text> = Set() }
  // A name keeps its number.
  claim every method { (old self).in_order().is_prefix_of(@in_order()) }

pub fn Names.new() -> Names { Names {} }

pub spec fn Names.in_order(self) -> [Text] { @set.keys() }

pub fn Names.count(self) -> Size { @set.size }

// Returns the name's number, and adds the name if it's new.
pub fn Names.number(edit self, name: Str) -> u32 {
  claim @in_order().get(Int(result)) == name

  // No name gets a second number.
  claim if (old self).in_order().has(name) { @in_order() == (old self).in_order() }

  if @set.position(name) is some(at) { return u32(at) }
  @set.add(name)
  u32(@set.size - 1)
}

pub fn Names.name(self, number: u32) -> Str {
  claim @in_order().get(Int(number)) == result

  @set.key_at(Int(number))
}

test "names are numbered from 0 as they first come up" {
  var names = Names()
  expect ["bus", "dma", "bus", "Bus"].map(name => names.number(name)) == [0, 1, 0, 2]
  expect names.count() == 3 and names.name(1) == "dma"
}
