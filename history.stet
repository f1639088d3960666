// Records the order in which control enters procedures, in little space.
//
// Programs repeat themselves, so the entries are cut into phrases, and each different phrase is
// kept once. A phrase ends where the program climbs out of one job and starts another: at a call
// that follows two or more returns. Where it's cut only affects the space, and never what's read
// back.
part proofs/history

pub const max_phrase_size = 128

// A search of the index gives up after this many places, and the phrase is then kept again.
const max_probes = 16

// Lists of procedures. The nth is `ids[bounds[n]..bounds[n + 1]]`.
pub data Phrases { ids: List<u32> = [], bounds: List<Size> = [0] }

pub fn Phrases.count(self) -> Size { @bounds.size - 1 }

pub fn Phrases.get(self, number: Size) -> [u32] { @ids[@bounds[number]..@bounds[number + 1]] }

pub type History {
  pub readonly phrases: Phrases,
  // The numbers of the phrases, in the order they occurred. Each is written 7 bits to a byte, high
  // bits first, with the top bit set in all but its last byte.
  pub readonly order: List<u8>,
  // A hash table of phrases. A place holds one more than a phrase's number, or 0 if it's free.
  index: List<u32>,
  // The phrase that isn't finished yet.
  open: [u32; max_phrase_size],
  open_size: Size,
  open_hash: u64,
  returns_in_a_row: Int,
  latest: u32?,  // The last entry of the latest run.
} where open_size < max_phrase_size
  claim is_readable(@phrases, @order, @latest)

pub fn History.new() -> History {
  claim result.recorded().is_empty() and result.is_closed()

  History {
    phrases: Phrases {},
    order: [],
    index: List.filled(64, 0),
    open: [0; max_phrase_size],
    open_size: 0,
    open_hash: 0,
    returns_in_a_row: 0,
    latest: none,
  }
}

// A run that begins where the last one ended finds its procedure loaded, so that's left out.
pub fn History.begin_run(edit self, id: u32) {
  spec before = (old self).recorded()
  claim if (old self).is_closed() {
    @recorded() == if before.last() == id { before } else { before + [id] }
  }

  if id != @latest { @add(id) }
}

pub inline fn History.call(edit self, callee: u32) {
  claim @recorded() == (old self).recorded() + [callee]

  if @returns_in_a_row >= 2 { @finish_phrase() }
  @returns_in_a_row = 0
  @add(callee)
}

pub inline fn History.return_to(edit self, caller: u32) {
  claim @recorded() == (old self).recorded() + [caller]

  @returns_in_a_row += 1
  @add(caller)
}

// Until this is called, `order` may lack the run's last entries.
pub fn History.end_run(edit self) {
  claim @recorded() == (old self).recorded() and @is_closed()

  @finish_phrase()
}

inline fn History.add(edit self, id: u32) {
  @open[@open_size] = id
  @open_hash = mix(@open_hash, id)
  if @open_size + 1 < max_phrase_size { @open_size += 1 } else { @keep(max_phrase_size) }
}

fn History.finish_phrase(edit self) {
  if @open_size > 0 { @keep(@open_size) }
}

// Ends the open phrase, which has this many entries.
fn History.keep(edit self, size: Size) {
  require 0 < size <= max_phrase_size
  claim @open_size == 0
    and @recorded() == (old @phrases).spell(numbers_in(old @order)) + @open[..size]

  number = @find_open(size) else @add_open(size)
  push_number(edit @order, number)
  (@latest, @open_size, @open_hash) = (@open[size - 1], 0, 0)
}

inline fn push_number(edit order: List<u8>, number: Size) {
  proved require unfinished_number(order) == 0
  claim numbers_in(order) == numbers_in(old order) + [number] and (order.last() else 0) < 128

  var shift = 0
  while number >> shift >= 128 { shift += 7 }
  while shift > 0 {
    invariant 0 <= shift <= 56 and shift % 7 == 0
    invariant numbers_in(order) == numbers_in(old order)
      and unfinished_number(order) == number >> (shift + 7)

    order.push(u8.wrap(number >> shift) | 128)
    shift -= 7
  }

  order.push(u8(number & 127))
}

fn History.find_open(self, size: Size) -> Size? {
  claim if result is some(number) {
    number + 1 < @phrases.bounds.size and @phrases.phrase(number) == @open[..size]
  }

  for probe in 0..max_probes {
    held = @index[place_of(@open_hash, probe, @index.size)]
    if held == 0 { break }
    if @phrases.get(held - 1) == @open[..size] { return held - 1 }
  }

  none
}

fn History.add_open(edit self, size: Size) -> Size {
  claim result + 1 < @phrases.bounds.size and @phrases.phrase(result) == @open[..size]
  claim @phrases.spell(numbers_in(@order)) == (old @phrases).spell(numbers_in(@order))

  number = @phrases.count()
  @phrases.ids.extend(@open[..size])
  @phrases.bounds.push(@phrases.ids.size)
  proof spelling_lasts(old @phrases, @phrases, numbers_in(@order))
  if @phrases.count() * 2 > @index.size {
    @index = List.filled(@index.size * 2, 0)
    for earlier in 0..number { @add_to_index(earlier) }
  }

  @add_to_index(number)
  number
}

fn History.add_to_index(edit self, number: Size) {
  held = u32.of(number + 1) else return
  var hash: u64 = 0
  for id in @phrases.get(number) { hash = mix(hash, id) }
  for probe in 0..max_probes {
    edit place = @index[place_of(hash, probe, @index.size)]
    if place == 0 {
      place = held
      return
    }
  }
}

inline fn mix(hash: u64, id: u32) -> u64 {
  (hash.rotate_left(23) +% id +% 1) *% 0x9e37_79b9_7f4a_7c15
}

inline fn place_of(hash: u64, probe: Int, index_size: Size) -> Int {
  (Int(hash >> 32) + probe) & (index_size - 1)
}

// All the entries so far.
pub spec fn History.recorded(self) -> [u32] {
  @phrases.spell(numbers_in(@order)) + @open[..@open_size]
}

// Whether they're all in `order`, as they are between runs.
pub spec fn History.is_closed(self) -> Bool { @open_size == 0 }

// The entries of these phrases, end to end.
pub spec fn Phrases.spell(self, numbers: [Int]) -> [u32] {
  numbers.flat_map(number => @phrase(number))
}

// This is `get`, for any number.
pub spec fn Phrases.phrase(self, number: Int) -> [u32] {
  from = @bounds.get(number) else return []
  to = @bounds.get(number + 1) else return []
  if from <= to <= @ids.size { @ids[from..to] } else { [] }
}

// The whole numbers in an order.
pub spec fn numbers_in(order: [u8]) -> [Int] {
  byte = order.last() else return []
  before = order[..order.size - 1]
  if byte < 128 {
    numbers_in(before) + [unfinished_number(before) * 128 + byte]
  } else {
    numbers_in(before)
  }
}

// The high bits of a number that's cut off at its end.
pub spec fn unfinished_number(order: [u8]) -> Int {
  byte = order.last() else return 0
  if byte < 128 {
    0
  } else {
    unfinished_number(order[..order.size - 1]) * 128 + byte - 128
  }
}
