// Decides where in the code area each procedure goes, and which are evicted to make room.
//
// Pinned procedures fill the start of the area, and the rest is a ring. Each load goes at the head,
// or back at the ring's start if it wouldn't fit before the end, and evicts just what it overlaps.
//
//     0          start              head                      end
//     | pinned   | behind           |   ahead                 |
//
// Nothing here touches code. Sizes are in words.

pub type CodeSize = Size where it > 0

// What a procedure asks of the code area.
pub data Demand { size: CodeSize, is_pinned: Bool }

pub data Slot { size: CodeSize, is_pinned: Bool, address: Size? }

pub type Ring {
  pub readonly slots: List<Slot>,  // There's one for each procedure.
  start: Size,
  head: Size,
  pub readonly end: Size,
  // The procedures on each side of the head. In both lists, the last is the nearest to it.
  behind: List<Size>,
  ahead: List<Size>,
}
  // No two procedures share a word.
  claim are_apart(@slots)
  claim @start <= @head <= @end
  // A pinned procedure is always present, and there's always room for any other.
  claim every slot in @slots {
    if slot.is_pinned { slot.lies_in(0, @start) } else { slot.size <= @end - @start }
  }
  claim every id, slot in @slots {
    if slot.address is not none and not slot.is_pinned { @behind.has(id) or @ahead.has(id) }
  }
  claim every id in @behind { id < @slots.size and @slots[id].lies_in(@start, @head) }
  claim every id in @ahead { id < @slots.size and @slots[id].lies_in(@head, @end) }
  claim every j in 0..@behind.size {
    every i in 0..j { precedes(@slots, @behind[i], @behind[j]) }
  }
  claim every j in 0..@ahead.size {
    every i in 0..j { precedes(@slots, @ahead[j], @ahead[i]) }
  }

// The smallest area that holds the pinned procedures, and still has room for any one of the rest.
pub fn room_needed(demands: [Demand]) -> Int {
  claim every capacity: Int { (result <= capacity) == leaves_room(demands, capacity) }

  var pinned = 0, largest = 0
  for demand in demands {
    if demand.is_pinned { pinned += demand.size } else { largest = max(largest, demand.size) }
  }

  pinned + largest
}

pub fn pinned_words(demands: [Demand]) -> Int {
  demands.sum(demand => if demand.is_pinned { demand.size } else { 0 })
}

pub fn with_pins(demands: [Demand], ids: [Size]) -> List<Demand> {
  var pinned = copy demands
  for id in ids { pinned[id].is_pinned = true }
  pinned
}

// Places the pinned procedures, or returns none if they'd leave too little room.
pub fn Ring.new(demands: [Demand], capacity: Size) -> Ring? {
  claim (result is not none) == leaves_room(demands, capacity)
  claim if result is some(ring) { ring.end == capacity and starts_as(ring.slots, demands) }

  if room_needed(demands) > capacity { return none }

  var slots = List<Slot>(), start: Size = 0
  for id, Demand { size, is_pinned } in demands {
    invariant start == pinned_size(demands[..id]) and starts_as(slots, demands[..id])
    invariant every slot in slots { slot.address is none or slot.lies_in(0, start) }

    slots.push(Slot { size, is_pinned, address: if is_pinned { start } else { none } })
    if is_pinned { start += size }
  }

  Ring { slots, start, head: start, end: capacity, behind: [], ahead: [] }
}

// Gives an absent procedure an address. `evicted` is set to the procedures that were in its way.
pub fn Ring.admit(edit self, id: Size, edit evicted: List<Size>) -> Size {
  require id < @slots.size and @slots[id].address is none
  claim @slots[id] == Slot { ..(old self).slots[id], address: result }
  claim @slots.size == old @slots.size and @end == old @end

  // It evicts exactly the procedures that it overlaps, and moves nothing.
  claim every other, was in old @slots { evicted.has(other) == overlap(was, @slots[id]) }
  claim every other in evicted { other < @slots.size }
  claim every other, was in old @slots {
    other == id
      or @slots[other] == if evicted.has(other) { Slot { ..was, address: none } } else { was }
  }

  claim keeps_pins(old @slots, @slots)

  size = @slots[id].size
  if @head + size > @end { @wrap() }
  address = @head

  evicted.clear()
  while @ahead.last() is some(next) and @slots[next].address is some(at) and at < address + size {
    invariant every other, was in old @slots {
      @slots[other] == if evicted.has(other) { Slot { ..was, address: none } } else { was }
    }

    // `ahead` is in order of address, so each one that's popped really is in the way.
    invariant every other in evicted {
      other < @slots.size
        and overlap((old self).slots[other], Slot { size, is_pinned: false, address })
    }

    @ahead.pop()
    @slots[next].address = none
    evicted.push(next)
  }

  @slots[id].address = address
  @behind.push(id)
  @head = address + size
  address
}

// Moves the head back to the start. Whatever it skips stays loaded, until a later lap reaches it.
fn Ring.wrap(edit self) {
  for id in reverse @behind { @ahead.push(id) }
  @behind.clear()
  @head = @start
}

pub spec fn pinned_size(demands: [Demand]) -> Int {
  demands.sum(demand => if demand.is_pinned { demand.size } else { 0 })
}

pub spec fn leaves_room(demands: [Demand], capacity: Int) -> Bool {
  pinned_size(demands) <= capacity and every demand in demands {
    demand.is_pinned or pinned_size(demands) + demand.size <= capacity
  }
}

pub spec fn Slot.lies_in(self, from: Int, to: Int) -> Bool {
  @address is some(at) and from <= at and at + @size <= to
}

// Whether the slots are the ones that were asked for, with only the pinned procedures present.
pub spec fn starts_as(slots: [Slot], demands: [Demand]) -> Bool {
  slots.size == demands.size and every id, slot in slots {
    slot.size == demands[id].size
      and slot.is_pinned == demands[id].is_pinned
      and slot.is_pinned == (slot.address is not none)
  }
}

// Each pinned procedure is still pinned, and is where it was.
pub spec fn keeps_pins(before: [Slot], after: [Slot]) -> Bool {
  after.size == before.size and every id, was in before { not was.is_pinned or after[id] == was }
}

pub spec fn are_apart(slots: [Slot]) -> Bool {
  every i, a in slots {
    every j, b in slots { i == j or not overlap(a, b) }
  }
}

pub spec fn overlap(a: Slot, b: Slot) -> Bool {
  a.address is some(x) and b.address is some(y) and x < y + b.size and y < x + a.size
}

spec fn precedes(slots: [Slot], first: Int, second: Int) -> Bool {
  slots.get(first) is some(a) and slots.get(second)?.address is some(at) and a.lies_in(0, at)
}

// An area as large as all the procedures together leaves room, whichever are pinned.
pub proof fn everything_fits(demands: [Demand]) {
  claim leaves_room(demands, demands.sum(demand => demand.size))

  if demands.size > 0 { everything_fits(demands[..demands.size - 1]) }
}
