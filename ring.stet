// Decides where in the code area each procedure goes, and which are evicted to make room.
//
// Pinned procedures fill the start of the area, and the rest is a ring. Each load goes at the head,
// or back at the ring's start if it wouldn't fit before the end, and evicts just what it overlaps.
//
//     0          start              head                      end
//     | pinned   | behind           |   ahead                 |
//
// Nothing here touches code. Sizes are in words.
import ./ring_rule { PlainRing }

pub type CodeSize = u32 where it > 0

// What a procedure asks of the code area.
pub data Demand { size: CodeSize, is_pinned: Bool }

// The address of a procedure that isn't loaded. It's past the end of any area.
pub const absent: u32 = 0xffff_ffff

// This is more than any procedure's id.
const nobody: u32 = 0xffff_ffff

// `next` is the procedure that follows this one in the ring. `note` is for the ring's user, and is
// kept here so that a load touches one cache line for each procedure.
pub data Slot { size: CodeSize, address: u32 = absent, next: u32 = nobody, note: u32 = 0 }

pub type Ring {
  pub readonly slots: List<Slot>,  // There's one for each procedure.
  pub readonly start: u32,
  head: u32,
  pub readonly end: u32,
  first: u32,   // The procedure at the ring's start.
  latest: u32,  // The procedure just behind the head.
}
  // No two procedures share a word.
  claim are_apart(@slots)
  claim @start <= @head <= @end < absent and @slots.size < nobody
  // Each procedure is pinned or else has room in the ring.
  claim every slot in @slots {
    slot.lies_in(0, @start)
      or (slot.size <= @end - @start and (slot.address == absent or slot.lies_in(@start, @end)))
  }
  // The pins leave no gaps.
  claim are_pinned_up_to(@slots, @start)
  // The procedures in the ring are linked in order of address.
  claim is_first_from(@slots, @start, @first)
  claim every slot in @slots {
    if slot.lies_in(@start, @end) {
      is_first_from(@slots, Int(slot.address) + slot.size, slot.next)
    }
  }
  claim @head == @end
    or (@slots.get(@latest) is some(slot)
      and slot.lies_in(@start, @end)
      and Int(slot.address) + slot.size == @head)

// The smallest area that holds the pinned procedures, and still has room for any one of the rest.
pub fn room_needed(demands: [Demand]) -> Int {
  claim every capacity: Int { (result <= capacity) == leaves_room(demands, capacity) }

  var pinned = 0, largest = 0
  for demand in demands {
    if demand.is_pinned { pinned += demand.size } else { largest = max(largest, demand.size) }
  }

  pinned + largest
}

pub fn pinned_words(demands: [Demand]) -> Int {
  demands.sum(demand => if demand.is_pinned { Int(demand.size) } else { 0 })
}

pub fn with_pins(demands: [Demand], ids: [Size]) -> List<Demand> {
  claim have_same_sizes(result, demands)
  claim every id, demand in demands { result[id].is_pinned == (demand.is_pinned or ids.has(id)) }

  var pinned = copy demands
  for id in ids { pinned[id].is_pinned = true }
  pinned
}

// Places the pinned procedures, or returns none if they'd leave too little room.
pub fn Ring.new(demands: [Demand], capacity: Size) -> Ring? {
  require capacity < absent and demands.size < nobody
  claim (result is not none) == leaves_room(demands, capacity)
  claim if result is some(ring) { ring.end == capacity and ring.starts_as(demands) }
  claim if result is some(ring) {
    ring.plain() == empty_ring(demands, capacity - pinned_size(demands))
  }

  claim if result is some(ring) and demands.all(demand => not demand.is_pinned) {
    ring.is_empty_and_unpinned()
  }

  if room_needed(demands) > capacity { return none }

  var slots = List<Slot>(), start: u32 = 0
  slots.reserve_exact(demands.size)
  for Demand { size, is_pinned } in demands {
    // Each pin goes after all the earlier ones.
    invariant are_apart(slots)
      and every slot in slots { slot.address == absent or slot.lies_in(0, start) }

    slots.push(Slot { size, address: if is_pinned { start } else { absent } })
    if is_pinned { start += size }
  }

  end = u32(capacity)
  (head, first, latest) = fresh_start(end)
  Ring { slots, start, head, end, first, latest }
}

// The `head`, `first` and `latest` of a ring that begins afresh. The head is at the end, so that
// the next load begins a lap, and doesn't look for a procedure behind the head to follow.
inline fn fresh_start(end: u32) -> (u32, u32, u32) { (end, nobody, nobody) }

// Gives an absent procedure an address. Each procedure that's in its way is evicted first, and its
// note is cleared. Just before that, `on_evicting` is given its id, its note and the slots.
pub inline fn Ring.admit(edit self, id: u32, on_evicting: fn(u32, u32, [Slot])) -> u32 {
  require id < @slots.size and @slots[id].address == absent
  claim @slots[id].address == result and result != absent
  claim @slots.size == old @slots.size and @start == old @start and @end == old @end

  // It evicts exactly the procedures that it overlaps, and moves nothing.
  claim every other, was in old @slots {
    @slots[other].size == was.size
      and (other == id
        or @slots[other].address == if overlap(was, @slots[id]) { absent } else { was.address })
  }

  claim @keeps_pins(old self)
  claim @plain() == (old self).plain().load(id)
  claim every other, was in old @slots {
    @slots[other].note == if overlap(was, @slots[id]) { 0 } else { was.note }
  }

  // What `outlasts` said of two procedures comes true, and it goes on saying so.
  claim every a, lasting in old @slots {
    every b, other in old @slots {
      if lasting.address != absent
          and other.address != absent
          and (old self).outlasts(lasting.address, other.address)
          and @slots[b].address != absent {
        @slots[a].address == lasting.address and @outlasts(lasting.address, other.address)
      }
    }
  }

  size = @slots[id].size
  var address = @head, next = id
  if Int(address) + size > @end {
    address = @start
    swap(edit next, edit @first)
  } else {
    swap(edit next, edit @slots[@latest].next)
  }

  head = address + size
  spec linked = @slots
  while @slots.get(next) is some(slot) and slot.address < head {
    // So far, it has evicted all that lay between `address` and the next procedure.
    invariant @slots.size == linked.size and is_first_from(@slots, address, next)
    invariant every other, was in linked {
      is_passed = address <= was.address < (linked.get(next)?.address else absent)
      @slots[other].size == was.size
        and @slots[other].next == was.next
        and @slots[other].address == (if is_passed { absent } else { was.address })
        and @slots[other].note == (if is_passed { 0 } else { was.note })
        and (not is_passed or was.address < head)
    }

    on_evicting(next, slot.note, @slots)
    edit victim = @slots[next]
    (next, victim.address, victim.note) = (victim.next, absent, 0)
  }

  edit slot = @slots[id]
  (slot.address, slot.next) = (address, next)
  (@head, @latest) = (head, id)
  proof pins_stay_packed(old @slots, @slots, @start)
  address
}

// Evicts every procedure that isn't pinned, in the way that `admit` does.
pub inline fn Ring.evict_unpinned(edit self, on_evicting: fn(u32, u32, [Slot])) {
  claim @has_only_pins() and @keeps_pins(old self) and @demands() == (old self).demands()

  for id in 0..u32(@slots.size) {
    invariant @slots.size == old @slots.size and every other, was in old @slots {
      is_passed = other < id and @start <= was.address < absent
      @slots[other] == if is_passed { Slot { size: was.size } } else { was }
    }

    if not @start <= @slots[id].address < absent { continue }
    on_evicting(id, @slots[id].note, @slots)
    @slots[id] = Slot { size: @slots[id].size }
  }

  (@head, @first, @latest) = fresh_start(@end)
  proof pins_stay_packed(old @slots, @slots, @start)
}

// Pins an absent procedure just after the other pins, and returns its address. The ring gives up
// that space, so it has to be empty.
pub fn Ring.pin(edit self, id: u32) -> u32 {
  proved require @can_pin(id)
  claim @has_only_pins() and @has_pinned(old self, id) and result == old @start

  address = @start
  @slots[id].address = address
  @start += @slots[id].size
  address
}

// Evicts every procedure, even those that are pinned, and gives the ring the whole area. Returns
// how many it evicted.
pub fn Ring.evict_all_and_unpin(edit self) -> Size {
  claim @has_evicted_all(old self) and result == (old self).resident_count()

  evicted = @slots.count(slot => slot.address != absent)
  for edit slot in @slots { slot = Slot { size: slot.size } }
  @start = 0
  (@head, @first, @latest) = fresh_start(@end)
  evicted
}

pub fn Ring.is_pinned(self, id: Int) -> Bool { @slots[id].address < @start }

// What the procedures ask of the area, with the pins that it has now.
pub fn Ring.demands(self) -> List<Demand> {
  claim result == demands_in(@slots, @start)

  @slots.map(slot => Demand { size: slot.size, is_pinned: slot.address < @start })
}

pub inline fn Ring.set_note(edit self, id: u32, note: u32) {
  @slots[id].note = note
  proof pins_stay_packed(old @slots, @slots, @start)
}

// Whether a procedure that's loaded at `address` will be there for as long as one at `other` is.
// That's so if it's pinned, or if the head has to pass over the other to get to it.
pub inline fn Ring.outlasts(self, address: u32, other: u32) -> Bool {
  (@start <= other <= address and (address < @head or @head <= other)) or address < @start
}

pub spec fn pinned_size(demands: [Demand]) -> Int {
  demands.sum(demand => if demand.is_pinned { Int(demand.size) } else { 0 })
}

pub spec fn leaves_room(demands: [Demand], capacity: Int) -> Bool {
  pinned_size(demands) <= capacity and every demand in demands {
    demand.is_pinned or pinned_size(demands) + demand.size <= capacity
  }
}

pub spec fn have_same_sizes(a: [Demand], b: [Demand]) -> Bool {
  a.size == b.size and every id, demand in a { demand.size == b[id].size }
}

pub spec fn Slot.lies_in(self, from: Int, to: Int) -> Bool {
  @address != absent and from <= @address and Int(@address) + @size <= to
}

// Whether the slots are the ones that were asked for, with only the pinned procedures present.
pub spec fn Ring.starts_as(self, demands: [Demand]) -> Bool {
  @slots.size == demands.size and every id, slot in @slots {
    slot.size == demands[id].size
      and slot.note == 0
      and if demands[id].is_pinned { slot.address < @start } else { slot.address == absent }
  }
}

// Each pinned procedure is still pinned, and is where it was, in an area of the same size.
pub spec fn Ring.keeps_pins(self, before: Ring) -> Bool {
  (@start, @end) == (before.start, before.end)
    and @slots.size == before.slots.size
    and every id, was in before.slots { was.address >= @start or @slots[id].address == was.address }
}

// Whether only the pins are loaded, and the next load will go just after them.
pub spec fn Ring.has_only_pins(self) -> Bool {
  @head == @end and every slot in @slots { slot.address < @start or slot.address == absent }
}

// Whether nothing is pinned or loaded, and the next load will go at the start of the area.
pub spec fn Ring.is_empty_and_unpinned(self) -> Bool {
  (@start, @head, @first, @latest) == (0, @end, nobody, nobody)
    and every slot in @slots { slot == Slot { size: slot.size } }
}

pub spec fn Ring.has_evicted_all(self, before: Ring) -> Bool {
  @is_empty_and_unpinned()
    and @end == before.end
    and @slots.size == before.slots.size
    and every id, was in before.slots { @slots[id].size == was.size }
}

pub spec fn Ring.resident_count(self) -> Int { @slots.count(slot => slot.address != absent) }

pub spec fn Ring.can_add_pins(self, demands: [Demand]) -> Bool {
  has_pins_of(demands, demands_in(@slots, @start)) and leaves_room(demands, @end)
}

pub spec fn Ring.can_pin(self, id: Int) -> Bool {
  @has_only_pins()
    and @slots.get(id)?.address == absent
    and leaves_room(with_pin(demands_in(@slots, @start), id), @end)
}

// Whether one procedure has been pinned where the ring began, and no other has been touched.
pub spec fn Ring.has_pinned(self, before: Ring, id: Int) -> Bool {
  before.slots.get(id) is some(was)
    and @slots == before.slots.with_item_at(id, Slot { ..was, address: before.start })
    and @start == before.start + was.size
    and @end == before.end
}

// Whether just the pins in `demands` are loaded. The earlier ones are where they were, and the new
// ones follow them in order of id, with no gaps.
pub spec fn Ring.has_added_pins(self, before: Ring, demands: [Demand]) -> Bool {
  @has_only_pins()
    and demands_in(@slots, @start) == demands
    and @start == pinned_size(demands)
    and @extends_pins(before)
}

// Whether the earlier pins are where they were, and any new ones lie after them in order of id.
pub spec fn Ring.extends_pins(self, before: Ring) -> Bool {
  @end == before.end
    and @start >= before.start
    and @slots.size == before.slots.size
    and every id, was in before.slots {
      address = @slots[id].address
      was_pinned = was.address < before.start
      is_new_pin = not was_pinned and address < @start
      (if was_pinned { address == was.address })
        and (if is_new_pin { address >= before.start and @are_pins_below(id, address) })
    }
}

// Whether each pin among the first `count` procedures is below this address.
spec fn Ring.are_pins_below(self, count: Int, address: Int) -> Bool {
  every id, slot in @slots {
    if id < count and slot.address < @start { slot.address < address }
  }
}

pub spec fn demands_in(slots: [Slot], start: Int) -> [Demand] {
  slots.map(slot => Demand { size: slot.size, is_pinned: slot.address < start })
}

pub spec fn with_pin(demands: [Demand], id: Int) -> [Demand] {
  demand = demands.get(id) else return demands
  demands.with_item_at(id, Demand { ..demand, is_pinned: true })
}

// Whether `more` is for the same procedures, and pins all that `fewer` does.
pub spec fn has_pins_of(more: [Demand], fewer: [Demand]) -> Bool {
  have_same_sizes(more, fewer)
    and every id, demand in fewer { more[id].is_pinned or not demand.is_pinned }
}

spec fn are_pinned_up_to(slots: [Slot], start: Int) -> Bool {
  opaque
  pinned_size(demands_in(slots, start)) == start
}

// The ring without its pins.
pub spec fn Ring.plain(self) -> PlainRing {
  opaque

  PlainRing {
    sizes: @slots.map(slot => Int(slot.size)),
    room: @end - @start,
    left: @end - if @head == @end { @start } else { @head },
    places: @slots.map(slot => if slot.lies_in(@start, @end) {
      some(Int(slot.address) - @start)
    } else {
      none
    }),
  }
}

// The same for a new ring.
pub spec fn empty_ring(demands: [Demand], room: Int) -> PlainRing {
  PlainRing {
    sizes: demands.map(demand => Int(demand.size)),
    room,
    left: room,
    places: demands.map(_ => none),
  }
}

// Whether nothing has changed but the notes.
pub spec fn Ring.has_same_places(self, before: Ring) -> Bool {
  (@start, @head, @end, @slots.size) == (before.start, before.head, before.end, before.slots.size)
    and every id, was in before.slots {
      @slots[id].address == was.address and @slots[id].size == was.size
    }
}

pub spec fn are_apart(slots: [Slot]) -> Bool {
  every i, a in slots {
    every j, b in slots { i == j or not overlap(a, b) }
  }
}

pub spec fn overlap(a: Slot, b: Slot) -> Bool {
  (x, y) = (Int(a.address), Int(b.address))
  x != absent and y != absent and x < y + b.size and y < x + a.size
}

// Whether `id` is the first procedure at or after an address, or is `nobody` if there's none.
spec fn is_first_from(slots: [Slot], from: Int, id: Int) -> Bool {
  found = slots.get(id)?.address else absent
  (id == nobody or from <= found < absent)
    and every slot in slots { slot.address < from or found <= slot.address }
}

// An area as large as all the procedures together leaves room, whichever are pinned.
pub proof fn everything_fits(demands: [Demand]) {
  claim leaves_room(demands, demands.sum(demand => Int(demand.size)))

  if demands.size > 0 { everything_fits(demands[..demands.size - 1]) }
}

pub proof fn pins_leave_room(ring: Ring) {
  claim leaves_room(demands_in(ring.slots, ring.start), ring.end)
}

// Pins that leave room still do without some of them, so they can be added one at a time.
pub proof fn fewer_pins_fit(fewer: [Demand], more: [Demand], capacity: Int) {
  require has_pins_of(more, fewer), leaves_room(more, capacity)
  claim leaves_room(fewer, capacity)
}

proof fn pins_stay_packed(before: [Slot], after: [Slot], start: Int) {
  require are_pinned_up_to(before, start), after.size == before.size
  require every id, was in before {
    after[id].size == was.size and (after[id].address < start) == (was.address < start)
  }

  claim are_pinned_up_to(after, start)
}
