// Counts how often a ring loads each procedure, without the work of evicting any.
//
// The head is measured along all the laps laid end to end. A procedure is evicted when the head
// passes the same place a lap later, so that position is all that has to be kept for it. Only those
// that the head skips, when it wraps early, have to be set aside until it next gets that far. They
// cost nothing in the meantime, however many laps that takes.
part proofs/load_counter

import ./replay { Model }
import ./ring { Demand }
import ./ring_rule { Counted, PlainRing }

// A number of words along the laps. No history is long enough to reach this bound.
type Position = Int where 0 <= it <= 1 << 62

// A skipped procedure's expiry is this plus its place in the ring, and so is beyond any other's.
const set_aside = 3 << 61

pub data Tally { size: Size, expiry: Int = -1, loads: Int = 0 }

pub type LoadCounter {
  pub readonly tallies: List<Tally>,  // There's one for each procedure.
  ring_size: Size,
  head: Position,
  lap_end: Position,
  // The procedures that were loaded in this lap, and those that were present as it began, in order
  // of address. Each list is as long as it could need to be, and has a count beside it.
  this_lap: List<u32>,
  this_count: Size,
  last_lap: List<u32>,
  last_count: Size,
  skipped: List<u32>,  // The one that the head will reach first is last.
}
  claim @this_count <= @this_lap.size and @last_count <= @last_lap.size
  claim @laps(@head, @this_count).are_right()

// `ring_size` is the room that the pins leave. Pinned procedures mustn't be entered.
pub fn LoadCounter.new(demands: [Demand], ring_size: Size) -> LoadCounter {
  claim result.counted() == nothing_counted(demands, ring_size)

  lap = List.filled(min(ring_size, demands.size) + 1, u32(0))
  LoadCounter {
    tallies: demands.map(demand => Tally { size: demand.size }),
    ring_size,
    head: 0,
    lap_end: ring_size,
    this_lap: lap,
    this_count: 0,
    last_lap: lap,
    last_count: 0,
    skipped: [],
  }
}

pub LoadCounter is Model {
  spec fn counted(self) -> Counted { @laps(@head, @this_count).counted() }

  spec fn ring_from(contents: [Int], sizes: [Int], room: Int) -> PlainRing {
    listed_ring(contents, sizes, room)
  }

  fn enter(edit self, entries: [u32]) {
    var done = @fill_lap(entries)
    while done < entries.size {
      invariant done <= entries.size
        and @counted().after(entries[done..]) == (old self).counted().after(entries)
      invariant done == entries.size or @laps(@head, @this_count).is_stopped(entries[done])

      spec before = @laps(@head, @this_count)
      if @head + @tallies[entries[done]].size > @lap_end {
        @wrap()
        proof wrap_was_due(before, @laps(@head, @this_count), entries[done])
      } else {
        @evict_skipped()
        proof eviction_was_due(before, @laps(@head, @this_count), entries[done])
      }

      done += @fill_lap(entries[done..])
    }
  }

  fn contents(edit self) -> List<Int> {
    var contents: List<Int> = [@lap_end - @head]
    present =
      @this_lap[..@this_count] + @last_lap[@first_ahead()..@last_count] + @skipped.reversed()
    for at, id in present {
      invariant every other, tally in @tallies {
        is_listed = any listed in present[..at] { listed == other }
        distance_in(contents, other)
          == if is_listed { some(@position_of(tally.expiry) - @head) } else { none }
      }

      contents.extend([Int(id), @position_of(@tallies[id].expiry) - @head])
    }

    contents
  }

  fn forget_counts(edit self) {
    for edit tally in @tallies { tally.loads = 0 }
  }

  fn add_counts(edit self, earlier: LoadCounter) {
    for id, tally in earlier.tallies { @tallies[id].loads += tally.loads }
  }
}

// Takes entries until one needs the head to wrap, or to evict a skipped procedure. Returns how many
// it took.
inline fn LoadCounter.fill_lap(edit self, entries: [u32]) -> Size {
  claim result <= entries.size
    and @counted().after(entries[result..]) == (old self).counted().after(entries)
  claim result == entries.size or @laps(@head, @this_count).is_stopped(entries[result])

  stop: Position = if @skipped.last() is some(id) {
    @position_of(@tallies[id].expiry)
  } else {
    @lap_end
  }

  var head = @head, count = @this_count, done: Size = 0
  while done < entries.size {
    spec laps = @laps(head, count)

    // The lists stay right, and what's left would finish the count.
    invariant count <= @this_lap.size and laps.are_right()
    invariant stop == laps.stop()
    invariant done <= entries.size
      and laps.counted().after(entries[done..]) == (old self).counted().after(entries)

    spec before = @laps(head, count)
    id = entries[done]
    edit tally = @tallies[id]
    if tally.expiry < head {
      if head + tally.size > stop { break }
      tally.expiry = head + @ring_size
      tally.loads += 1
      @this_lap[count] = id
      count += 1
      head += tally.size
      proof load_is_counted(before, @laps(head, count), id)
    }

    done += 1
  }

  (@head, @this_count) = (head, count)
  done
}

inline fn LoadCounter.wrap(edit self) {
  spec before = (old self).laps(old @head, old @this_count)
  claim @laps(@head, @this_count).is_wrap_of(before)

  first = @first_ahead()
  for at in reverse first..@last_count {
    invariant @skipped == before.skipped + before.last_lap[at..].reversed()
    invariant @tallies.size == before.tallies.size and every id, was in before.tallies {
      is_moved =
        before.is_ahead(id) and at < @last_count and was.expiry >= before.expiry(@last_lap[at])
      @tallies[id].size == was.size
        and @tallies[id].loads == was.loads
        and @tallies[id].expiry == if is_moved { set_aside + before.place(id) } else { was.expiry }
    }

    id = @last_lap[at]
    @tallies[id].expiry += set_aside - (@lap_end - @ring_size)
    @skipped.push(id)
  }

  swap(edit @this_lap, edit @last_lap)
  (@last_count, @this_count) = (@this_count, 0)
  (@head, @lap_end) = (@lap_end, @lap_end + @ring_size)
}

fn LoadCounter.evict_skipped(edit self) {
  claim @laps(@head, @this_count).is_eviction_from((old self).laps(old @head, old @this_count))

  id = @skipped.pop() else panic("only a skipped procedure stops a load that fits")
  @tallies[id].expiry = -1
}

// The position at which the head would evict a procedure, if it didn't wrap early.
inline fn LoadCounter.position_of(self, expiry: Int) -> Int {
  if expiry < set_aside { expiry } else { @lap_end - @ring_size + (expiry - set_aside) }
}

// Where in `last_lap` the procedures that the head hasn't reached begin. One that was evicted and
// loaded again in this lap expires after `lap_end`.
inline fn LoadCounter.first_ahead(self) -> Size {
  claim result <= @last_count and every n in 0..@last_count {
    @laps(@head, @this_count).is_ahead(@last_lap[n]) == (n >= result)
  }

  var at = @last_count
  while at > 0 and @head <= @tallies[@last_lap[at - 1]].expiry < @lap_end { at -= 1 }
  at
}

pub spec fn nothing_counted(demands: [Demand], room: Int) -> Counted {
  Counted { ring: ring.empty_ring(demands, room), loads: demands.map(_ => 0) }
}
