// The rule for what a ring loads, which both the machine's Ring and a trial's LoadCounter are
// proved to follow. Only claims use this, and it's never built.

// The room that the pins leave. Places are in words from its start.
pub spec data PlainRing {
  sizes: List<Int>,
  room: Int,
  left: Int,  // How much of the room is ahead of the head, or all of it if none is.
  places: List<Int?>,
}

// Loads an absent procedure at the head, or else at the start, over whatever is there.
pub spec fn PlainRing.load(self, id: Int) -> PlainRing {
  size = @sizes.get(id) else 0
  from = if size <= @left { @room - @left } else { 0 }
  places = range_list(0, @sizes.size).map(other => {
    if other == id {
      some(from)
    } else if @places.get(other) is some(some(at))
        and (at + @sizes[other] <= from or from + size <= at) {
      some(at)
    } else {
      none
    }
  })

  PlainRing { ..self, places, left: if from + size == @room { @room } else { @room - from - size } }
}

// A ring, and how often it has loaded each procedure.
pub spec data Counted { ring: PlainRing, loads: List<Int> }

// Takes each of these procedures in turn, and loads it if it's absent.
pub spec fn Counted.after(self, entries: [u32]) -> Counted {
  claim result.has_shape_of(self) and (result == self or not @loads.is_empty())

  id = entries.first() else return self
  @enter(id).after(entries[1..])
}

pub spec fn Counted.enter(self, id: Int) -> Counted {
  opaque

  if id < @ring.sizes.size
      and @ring.places.get(id) is some(none)
      and @loads.get(id) is some(count) {
    Counted { ring: @ring.load(id), loads: @loads.with_item_at(id, count + 1) }
  } else {
    self
  }
}

// Whether two are for the same procedures in the same room.
pub spec fn Counted.has_shape_of(self, other: Counted) -> Bool {
  @ring.sizes == other.ring.sizes
    and @ring.room == other.ring.room
    and @loads.size == other.loads.size
}

pub spec fn Counted.without_loads(self) -> Counted {
  Counted { ring: @ring, loads: @loads.map(_ => 0) }
}

pub spec fn Counted.plus(self, earlier: Counted) -> Counted {
  Counted {
    ring: @ring,
    loads: range_list(0, @loads.size).map(id => @loads[id] + (earlier.loads.get(id) else 0)),
  }
}

pub proof fn entries_join(start: Counted, first: [u32], second: [u32]) {
  claim start.after(first + second) == start.after(first).after(second)

  if first.size > 0 { entries_join(start.enter(first[0]), first[1..], second) }
}

pub proof fn repeat_is_harmless(start: Counted, entries: [u32], id: u32) {
  require entries.last() == id
  claim start.after(entries + [id]) == start.after(entries)

  if entries.size > 1 {
    repeat_is_harmless(start.enter(entries[0]), entries[1..], id)
  }
}

// What a ring loads next doesn't depend on what has been counted.
pub proof fn counts_add(start: Counted, earlier: Counted, entries: [u32]) {
  claim start.after(entries).plus(earlier) == start.plus(earlier).after(entries)

  if entries.first() is some(id) {
    prove start.enter(id).plus(earlier) == start.plus(earlier).enter(id)
    counts_add(start.enter(id), earlier, entries[1..])
  }
}
