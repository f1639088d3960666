// Counts how often a ring loads each procedure, without the work of evicting any.
//
// The head is measured along all the laps laid end to end. A procedure is evicted when the head
// passes the same place a lap later, so that position is all that has to be kept for it. Only the
// few that the head skips, when it wraps early, have to be given another lap.
part proofs/load_counter

import ./replay { Model }
import ./ring { Demand }
import ./ring_rule { Counted, PlainRing }

// A number of words along the laps. No history is long enough to reach this bound.
type Position = Int where 0 <= it <= 1 << 62

pub data Tally { size: Size, expiry: Int = -1, loads: Int = 0 }

pub type LoadCounter {
  pub readonly tallies: List<Tally>,  // There's one for each procedure.
  ring_size: Size,
  head: Position,
  lap_end: Position,
  // The procedures that were loaded in this lap, and those that were present as it began, in order
  // of address. Each list is as long as it could need to be, and has a count beside it.
  this_lap: List<u32>,
  this_count: Size,
  last_lap: List<u32>,
  last_count: Size,
}
  claim @this_count <= @this_lap.size and @last_count <= @last_lap.size
  claim @laps(@head, @this_count).are_right()

// `ring_size` is the room that the pins leave. Pinned procedures mustn't be entered.
pub fn LoadCounter.new(demands: [Demand], ring_size: Size) -> LoadCounter {
  claim result.counted() == nothing_counted(demands, ring_size)

  lap = List.filled(min(ring_size, demands.size) + 1, u32(0))
  LoadCounter {
    tallies: demands.map(demand => Tally { size: demand.size }),
    ring_size,
    head: 0,
    lap_end: ring_size,
    this_lap: lap,
    this_count: 0,
    last_lap: lap,
    last_count: 0,
  }
}

pub LoadCounter is Model {
  spec fn counted(self) -> Counted { @laps(@head, @this_count).counted() }

  spec fn ring_from(contents: [Int], sizes: [Int], room: Int) -> PlainRing {
    listed_ring(contents, sizes, room)
  }

  fn enter(edit self, entries: [u32]) {
    var done = @fill_lap(entries)
    while done < entries.size {
      invariant done <= entries.size
        and @counted().after(entries[done..]) == (old self).counted().after(entries)
      invariant done == entries.size or @laps(@head, @this_count).needs_wrap(entries[done])

      spec before = @laps(@head, @this_count)
      @wrap()
      proof wrap_was_due(before, @laps(@head, @this_count), entries[done])
      done += @fill_lap(entries[done..])
    }
  }

  fn contents(edit self) -> List<Int> {
    var contents: List<Int> = [@lap_end - @head]
    present = @this_lap[..@this_count] + @last_lap[@first_ahead()..@last_count]
    for at, id in present {
      invariant every other, tally in @tallies {
        is_listed = any listed in present[..at] { listed == other }
        distance_in(contents, other) == if is_listed { some(tally.expiry - @head) } else { none }
      }

      contents.extend([Int(id), @tallies[id].expiry - @head])
    }

    contents
  }

  fn forget_counts(edit self) {
    for edit tally in @tallies { tally.loads = 0 }
  }

  fn add_counts(edit self, earlier: LoadCounter) {
    for id, tally in earlier.tallies { @tallies[id].loads += tally.loads }
  }
}

// Takes entries until one needs the head to wrap, and returns how many it took.
inline fn LoadCounter.fill_lap(edit self, entries: [u32]) -> Size {
  claim result <= entries.size
    and @counted().after(entries[result..]) == (old self).counted().after(entries)
  claim result == entries.size or @laps(@head, @this_count).needs_wrap(entries[result])

  var head = @head, count = @this_count, done: Size = 0
  while done < entries.size {
    spec laps = @laps(head, count)

    // The lists stay right, and what's left would finish the count.
    invariant count <= @this_lap.size and laps.are_right()
    invariant done <= entries.size
      and laps.counted().after(entries[done..]) == (old self).counted().after(entries)

    spec before = @laps(head, count)
    id = entries[done]
    edit tally = @tallies[id]
    if tally.expiry < head {
      if head + tally.size > @lap_end { break }
      tally.expiry = head + @ring_size
      tally.loads += 1
      @this_lap[count] = id
      count += 1
      head += tally.size
      proof load_is_counted(before, @laps(head, count), id)
    }

    done += 1
  }

  (@head, @this_count) = (head, count)
  done
}

inline fn LoadCounter.wrap(edit self) {
  spec before = (old self).laps(old @head, old @this_count)
  claim @laps(@head, @this_count).is_wrap_of(before)

  first = @first_ahead()
  for at in first..@last_count {
    invariant @this_count <= @this_lap.size
      and @this_lap[..@this_count] == before.this_lap + before.last_lap[first..at]
    invariant @tallies.size == before.tallies.size and every id, was in before.tallies {
      is_moved =
        before.is_ahead(id) and (at == @last_count or was.expiry < before.expiry(@last_lap[at]))
      @tallies[id].size == was.size
        and @tallies[id].loads == was.loads
        and @tallies[id].expiry == was.expiry + if is_moved { @ring_size } else { 0 }
    }

    id = @last_lap[at]
    @tallies[id].expiry += @ring_size
    @this_lap[@this_count] = id
    @this_count += 1
  }

  swap(edit @this_lap, edit @last_lap)
  (@last_count, @this_count) = (@this_count, 0)
  (@head, @lap_end) = (@lap_end, @lap_end + @ring_size)
}

// Where in `last_lap` the procedures that the head hasn't reached begin. One that was evicted and
// loaded again in this lap expires after `lap_end`.
inline fn LoadCounter.first_ahead(self) -> Size {
  claim result <= @last_count and every n in 0..@last_count {
    @laps(@head, @this_count).is_ahead(@last_lap[n]) == (n >= result)
  }

  var at = @last_count
  while at > 0 and @head <= @tallies[@last_lap[at - 1]].expiry < @lap_end { at -= 1 }
  at
}

pub spec fn nothing_counted(demands: [Demand], room: Int) -> Counted {
  Counted { ring: ring.empty_ring(demands, room), loads: demands.map(_ => 0) }
}
