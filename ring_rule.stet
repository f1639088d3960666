// The rule for what a ring loads, which both the machine's Ring and a trial's LoadCounter are
// proved to follow. Only claims use this, and it's never built.

// The room that the pins leave. Places are in words from its start.
pub spec data PlainRing {
  sizes: List<Int>,
  room: Int,
  left: Int,  // How much of the room is ahead of the head, or all of it if none is.
  places: List<Int?>,
}

// Loads an absent procedure at the head, or else at the start, over whatever is there.
pub spec fn PlainRing.load(self, id: Int) -> PlainRing {
  size = @sizes.get(id) else 0
  from = if size <= @left { @room - @left } else { 0 }
  places = range_list(0, @sizes.size).map(other => {
    if other == id {
      some(from)
    } else if @places.get(other) is some(some(at))
        and (at + @sizes[other] <= from or from + size <= at) {
      some(at)
    } else {
      none
    }
  })

  PlainRing { ..self, places, left: if from + size == @room { @room } else { @room - from - size } }
}

// A ring, and how often it has loaded each procedure.
pub spec data Counted { ring: PlainRing, loads: List<Int> }

// Takes each of these procedures in turn, and loads it if it's absent.
pub spec fn Counted.after(self, entries: [u32]) -> Counted {
  id = entries.first() else return self
  @enter(id).after(entries[1..])
}

pub spec fn Counted.enter(self, id: Int) -> Counted {
  opaque

  if @ring.places.get(id) is some(none) and @loads.get(id) is some(count) {
    Counted { ring: @ring.load(id), loads: @loads.with_item_at(id, count + 1) }
  } else {
    self
  }
}
