// Counts the words that 32 rings load, side by side. Each has a different procedure pinned.
//
// Nothing is evicted here. Each lane keeps the place and the lap that it last loaded a procedure
// at, and the procedure is still present if no later lap has passed that place. Only the last few
// laps are remembered, so every so often a sweep works out what's present, drops the rest, and
// starts counting laps again.
//
// Both are counted downward, which needs no tests for overflow. A place is the room that's left in
// the ring from there on, and a lap is a number that's halved each time the head wraps.
import ./replay { Model }
import ./ring { Demand }

pub const lane_count = 32

// A sweep is due when any lane has wrapped this often. More means fewer sweeps, but longer lookups.
const max_wraps = 3

// One lane that wraps often makes them all sweep, however much the others hold. So the lanes give
// up once their sweeps have looked at this many stamps for each entry, beyond a first allowance. By
// then it's about as quick to measure each pin alone.
const allowance_per_entry = 8
const first_allowance = 1 << 16

// The laps that are current after a sweep, and when the next is due.
const first_lap: u16 = 1 << max_wraps
const last_lap: u16 = 1

// After a sweep, this stands for all the laps before the current one.
const earlier_lap: u16 = 2 * first_lap

const always_passed: u16 = 0xffff
const never_passed: u16 = 0

pub const max_ring_size = Int(always_passed) - 1

type Row = [u16; lane_count]

// Where and when each lane last loaded a procedure.
data Stamp { places: Row = [always_passed; lane_count], laps: Row = [earlier_lap; lane_count] }

// How far the lanes have got. `ends` has where the laps since the last sweep ended, latest first.
// Its other rows are at the ring's start, as if those laps had been empty.
data Progress { heads: Row, laps: Row, ends: [Row; max_wraps] }

// `pinned_in` is a lane, or else `lane_count`, and `stamp` is a position in `stamps`.
data Procedure { size: u16, pinned_in: u16 = lane_count, stamp: u32 = 0 }

pub type RingLanes {
  procedures: List<Procedure>,
  // The procedures that may be present, and their ids. All the others share the first stamp, which
  // is blank. The lists have spare room after `stamp_count`.
  stamps: List<Stamp>,
  ids: List<u32>,
  stamp_count: Size,
  ring_sizes: Row,
  progress: Progress,
  earlier_words: [Int; lane_count],  // What was loaded before the laps that `progress` has.
  allowance: Int,                    // How many more stamps the sweeps may look at.
}

// `ring_size` is the room that the pins in `demands` leave. Lane n also pins `extra_pins[n]`, which
// has to leave room for each of the rest.
pub fn RingLanes.new(demands: [Demand], ring_size: Size, extra_pins: [Size]) -> RingLanes {
  require ring_size <= max_ring_size and extra_pins.size <= lane_count

  var procedures = demands.map(demand => {
    Procedure { size: u16(if demand.is_pinned { 0 } else { demand.size }) }
  })

  var ring_sizes = [u16(ring_size); lane_count]
  for lane, id in extra_pins {
    procedures[id].pinned_in = u16(lane)
    ring_sizes[lane] -= procedures[id].size
  }

  RingLanes {
    procedures,
    stamps: [Stamp {}],
    ids: [0],
    stamp_count: 1,
    ring_sizes,
    progress: Progress {
      heads: ring_sizes,
      laps: [first_lap; lane_count],
      ends: [ring_sizes; max_wraps],
    },
    earlier_words: [0; lane_count],
    allowance: first_allowance,
  }
}

// What a lane has loaded, apart from its pins, or none if the lanes gave up.
pub fn RingLanes.words_loaded(self, lane: Size) -> Int? {
  if @has_given_up() { none } else { @words_counted(lane) }
}

fn RingLanes.has_given_up(self) -> Bool { @allowance < 0 }

fn RingLanes.words_counted(self, lane: Size) -> Int {
  size: Int = @ring_sizes[lane]
  @earlier_words[lane] + size - @progress.heads[lane] + @progress.ends.sum(row => size - row[lane])
}

pub RingLanes is Model {
  fn enter(edit self, entries: [u32]) {
    for piece in entries.chunks(256) {
      @stamps.grow_to(@stamp_count + piece.size, Stamp {})
      @ids.grow_to(@stamps.size, 0)
      var done: Size = 0
      while done < piece.size {
        if @has_given_up() { return }
        done += @enter_until_sweep(piece[done..])
      }
    }
  }

  fn contents(edit self) -> List<Int> {
    @sweep()
    var contents = @progress.heads.map(head => Int(head))
    for id in @ids[1..@stamp_count].sorted() {
      contents.push(id)
      for place in @stamps[@procedures[id].stamp].places { contents.push(place) }
    }

    contents
  }

  fn forget_counts(edit self) {
    for lane in 0..lane_count { @earlier_words[lane] -= @words_counted(lane) }
  }

  fn add_counts(edit self, earlier: RingLanes) {
    for lane in 0..lane_count { @earlier_words[lane] += earlier.words_counted(lane) }
    @allowance = min(@allowance, earlier.allowance)
  }
}

// Returns how many entries it took.
simd fn RingLanes.enter_until_sweep(edit self, entries: [u32]) -> Size {
  ring_sizes = @ring_sizes
  var progress = @progress, count: Int = @stamp_count, done: Size = 0
  while done < entries.size and not progress.is_due() {
    id = entries[done]
    procedure = @procedures[id]
    var stamp = @stamps[procedure.stamp]
    progress.enter(procedure, ring_sizes, edit stamp)

    at = if procedure.stamp == 0 { count } else { Int(procedure.stamp) }
    count += Int(procedure.stamp == 0)
    @stamps[at] = stamp
    @ids[at] = id
    @procedures[id].stamp = u32(at)
    done += 1
  }

  (@progress, @stamp_count) = (progress, count)
  @allowance += done * allowance_per_entry
  if progress.is_due() { @sweep() }
  done
}

inline fn Progress.is_due(self) -> Bool { has_any(@laps, lap => lap == last_lap) }

// Loads a procedure in each lane that lacks it.
inline fn Progress.enter(edit self, procedure: Procedure, ring_sizes: Row, edit stamp: Stamp) {
  var sizes = [u16(0); lane_count]
  for k in 0..lane_count {
    head = @heads[k]
    place = if u16(k) == procedure.pinned_in { never_passed } else { stamp.places[k] }
    is_absent = @has_passed(k, place, stamp.laps[k])
    wraps = (procedure.size > head) & is_absent
    for n in reverse 1..max_wraps {
      @ends[n][k] = if wraps { @ends[n - 1][k] } else { @ends[n][k] }
    }

    @ends[0][k] = if wraps { head } else { @ends[0][k] }
    @laps[k] = if wraps { @laps[k] >> 1 } else { @laps[k] }
    @heads[k] = if wraps { ring_sizes[k] } else { head }
    stamp.places[k] = if is_absent { @heads[k] } else { stamp.places[k] }
    stamp.laps[k] = if is_absent { @laps[k] } else { stamp.laps[k] }
    sizes[k] = if is_absent { procedure.size } else { 0 }
  }

  for k in 0..lane_count { @heads[k] -= sizes[k] }
}

// Whether a lane has passed a place, in any lap after this one.
inline fn Progress.has_passed(self, lane: Int, place: u16, lap: u16) -> Bool {
  var passed = min(excess(lap, @laps[lane]), excess(place, @heads[lane]))
  for n in 0..max_wraps {
    passed |= min(excess(lap >> (n + 1), @laps[lane]), excess(place, @ends[n][lane]))
  }

  passed != 0
}

// This is `a > b` as a number, with `min` for "and". In vectors, that's faster than comparing.
inline fn excess(a: u16, b: u16) -> u16 { a.saturating_sub(b) }

inline fn has_any(row: Row, test: fn(u16) -> Bool) -> Bool {
  var found: u32 = 0
  for k in 0..lane_count {
    found |= if test(row[k]) { u32(1) << k } else { 0 }
  }

  found != 0
}

// Keeps the stamps of the procedures that are present in any lane, and starts counting laps again.
simd fn RingLanes.sweep(edit self) {
  @allowance -= @stamp_count
  progress = @progress
  var count: Int = 1
  for at in 1..@stamp_count {
    var stamp = @stamps[at]
    for k in 0..lane_count {
      is_absent = progress.has_passed(k, stamp.places[k], stamp.laps[k])
      stamp.places[k] = if is_absent { always_passed } else { stamp.places[k] }
      stamp.laps[k] = if stamp.laps[k] == progress.laps[k] { first_lap } else { earlier_lap }
    }

    is_kept = has_any(stamp.places, place => place != always_passed)
    id = @ids[at]
    @stamps[count] = stamp
    @ids[count] = id
    @procedures[id].stamp = u32(if is_kept { count } else { 0 })
    count += Int(is_kept)
  }

  for k in 0..lane_count {
    var words: i32 = 0
    for n in 0..max_wraps { words += i32(@ring_sizes[k]) - i32(progress.ends[n][k]) }
    @earlier_words[k] += words
  }

  @stamp_count = count
  @progress.laps = [first_lap; lane_count]
  @progress.ends = [@ring_sizes; max_wraps]
}
