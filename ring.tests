fn unpinned(size: CodeSize) -> Demand { Demand { size, is_pinned: false } }
fn pinned(size: CodeSize) -> Demand { Demand { size, is_pinned: true } }

// Admits a procedure, and returns its address and what it evicted.
fn Ring.load(edit self, id: u32) -> (u32, List<u32>) {
  var evicted = List<u32>()
  address = @admit(id, (victim, _, _) => evicted.push(victim))
  (address, evicted)
}

test "pins have to leave room for the largest of the rest" {
  demands = [unpinned(5), pinned(9), unpinned(3), pinned(2)]
  expect room_needed(demands) == 16
  expect Ring.new(demands, 15) is none
  expect Ring.new(demands, 16) is not none
  expect room_needed([pinned(4), pinned(3)]) == 7
  expect room_needed([]) == 0
}

test "loads go around the ring, and pass over the pins" {
  demands = [unpinned(4), unpinned(4), pinned(3), unpinned(2), unpinned(5)]
  var ring = Ring.new(demands, 13) else panic("there's room")
  expect ring.load(0) == (3, [])
  expect ring.load(1) == (7, [])
  expect ring.load(3) == (11, [])
  expect ring.load(4) == (3, [0, 1])
  expect ring.load(0) == (8, [3])
  expect ring.slots[2].address == 0
}

test "a procedure that the head skips stays loaded" {
  var ring = Ring.new([unpinned(8), unpinned(2), unpinned(7)], 10) else panic("there's room")
  expect ring.load(0) == (0, [])
  expect ring.load(1) == (8, [])
  expect ring.load(2) == (0, [0])
  expect ring.load(0) == (0, [2])
  expect ring.slots[1].address == 8
}

test "a ring that has only its pins begins afresh after a new one" {
  demands = [unpinned(4), unpinned(2), pinned(3), unpinned(1)]
  var ring = Ring.new(demands, 10) else panic("there's room"), evicted = List<u32>()
  expect ring.load(0) == (3, []) and ring.load(1) == (7, [])
  ring.evict_unpinned((victim, _, _) => evicted.push(victim))
  expect evicted == [0, 1]
  expect ring.pin(1) == 3 and ring.slots[2].address == 0
  expect ring.demands() == [unpinned(4), pinned(2), pinned(3), unpinned(1)]
  expect ring.load(3) == (5, []) and ring.load(0) == (6, [])
}
