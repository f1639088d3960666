// What a counter's positions and lists say about the ring.
part of load_counter

// A counter's fields, with its lists cut to their counts.
spec data Laps {
  tallies: List<Tally>,
  room: Int,
  head: Int,
  end: Int,
  this_lap: List<u32>,
  last_lap: List<u32>,
  skipped: List<u32>,
}

spec fn LoadCounter.laps(self, head: Int, this_count: Int) -> Laps {
  Laps {
    tallies: @tallies,
    room: @ring_size,
    head,
    end: @lap_end,
    this_lap: @this_lap[..max(0, min(this_count, @this_lap.size))],
    last_lap: @last_lap[..min(@last_count, @last_lap.size)],
    skipped: @skipped,
  }
}

spec fn Laps.counted(self) -> Counted {
  opaque

  places = @tallies.map(tally => {
    if tally.expiry < @head { none } else { some(@place_for(tally.expiry)) }
  })

  left = if @head == @end { @room } else { @end - @head }
  Counted {
    ring: PlainRing { sizes: @tallies.map(tally => Int(tally.size)), room: @room, left, places },
    loads: @tallies.map(tally => tally.loads),
  }
}

spec fn Laps.expiry(self, id: Int) -> Int { @tallies.get(id)?.expiry else -1 }

spec fn Laps.is_ahead(self, id: Int) -> Bool { @head <= @expiry(id) < @end }

spec fn Laps.is_behind(self, id: Int) -> Bool { @end <= @expiry(id) < set_aside }

spec fn Laps.is_skipped(self, id: Int) -> Bool { set_aside <= @expiry(id) }

// Where in the ring a procedure that's present is.
spec fn Laps.place(self, id: Int) -> Int { @place_for(@expiry(id)) }

spec fn Laps.place_for(self, expiry: Int) -> Int {
  if expiry >= set_aside { return expiry - set_aside }
  expiry - @end + if expiry < @end { @room } else { 0 }
}

// How far the head can go, without wrapping or evicting a skipped procedure.
spec fn Laps.stop(self) -> Int {
  if @skipped.last() is some(id) { @end - @room + @place(id) } else { @end }
}

// `this_lap` has just the procedures that are behind the head, and `last_lap` ends with those that
// are ahead of it. The skipped ones are beyond those.
spec fn Laps.are_right(self) -> Bool {
  opaque

  0 <= @end - @room <= @head <= @stop() <= @end <= 1 << 62
    and @room <= 1 << 56
    and (every id, tally in @tallies {
      tally.size > 0
        and (not @is_ahead(id)
          or (tally.expiry < @stop() and any listed in @last_lap { listed == id }))
        and (not @is_skipped(id) or any listed in @skipped { listed == id })
        and if @is_behind(id) {
          tally.expiry + tally.size <= @head + @room and any listed in @this_lap { listed == id }
        }
    })
    and (every n, id in @this_lap {
      @is_behind(id) and every m in 0..n { @expiry(@this_lap[m]) < @expiry(id) }
    })
    and (every n, id in @last_lap {
      every m in 0..n {
        not @is_ahead(@last_lap[m]) or @expiry(@last_lap[m]) < @expiry(id) < @end
      }
    })
    and every n, id in @skipped {
      @is_skipped(id)
        and @place(id) < @room
        and every m in 0..n { @expiry(@skipped[m]) > @expiry(id) }
    }
}

proof fn load_is_counted(before: Laps, after: Laps, id: u32) {
  require before.are_right(), id < before.tallies.size, id < after.tallies.size
  require before.expiry(id) < before.head, after.head <= before.stop()
  require after == Laps {
    ..before,
    tallies: before.tallies.with_item_at(id, after.tallies[id]),
    head: before.head + before.tallies[id].size,
    this_lap: before.this_lap + [id],
  }

  require after.tallies[id].size == before.tallies[id].size
  require after.tallies[id].loads == before.tallies[id].loads + 1
  require after.expiry(id) == before.head + before.room
  claim after.are_right() and after.counted() == before.counted().enter(id)
}

// Whether a new lap has begun, and each procedure is where it was.
spec fn Laps.is_wrap_of(self, before: Laps) -> Bool {
  (@room, @head, @end) == (before.room, before.end, before.end + before.room)
    and @tallies.size == before.tallies.size
    and every id, was in before.tallies {
      @tallies[id].size == was.size
        and @tallies[id].loads == was.loads
        and @tallies[id].expiry
          == if before.is_ahead(id) { set_aside + before.place(id) } else { was.expiry }
    }
}

// Whether the first skipped procedure is gone, and nothing else has changed.
spec fn Laps.is_eviction_from(self, before: Laps) -> Bool {
  before.skipped.last() is some(id)
    and id < before.tallies.size
    and self == Laps {
      ..before,
      tallies: before.tallies.with_item_at(id, Tally { ..before.tallies[id], expiry: -1 }),
      skipped: before.skipped[..before.skipped.size - 1],
    }
}

// Whether a procedure is absent, and would take the head past its stop.
spec fn Laps.is_stopped(self, id: Int) -> Bool {
  @tallies.get(id) is some(tally) and tally.expiry < @head and @head + tally.size > @stop()
}

proof fn wrap_was_due(before: Laps, after: Laps, id: u32) {
  require before.are_right(), before.is_stopped(id), after.is_wrap_of(before)
  require before.head + before.tallies[id].size > before.end
  claim after.counted().enter(id) == before.counted().enter(id)
}

proof fn eviction_was_due(before: Laps, after: Laps, id: u32) {
  require before.are_right(), before.is_stopped(id), after.is_eviction_from(before)
  require before.head + before.tallies[id].size <= before.end
  claim after.counted().enter(id) == before.counted().enter(id)
}

// Reads back what `contents` returns.
spec fn listed_ring(contents: [Int], sizes: [Int], room: Int) -> PlainRing {
  opaque

  left = contents.first() else 0
  places = range_list(0, sizes.size).map(id => {
    if distance_in(contents, id) is some(distance) {
      some(distance - left + if distance < left { room } else { 0 })
    } else {
      none
    }
  })

  PlainRing { sizes, room, left: if left == 0 { room } else { left }, places }
}

// How far the head has to go to evict a procedure, if it's listed.
spec fn distance_in(contents: [Int], id: Int) -> Int? {
  if contents.size < 3 { return none }
  if contents[contents.size - 2] == id { return contents[contents.size - 1] }
  distance_in(contents[..contents.size - 2], id)
}
