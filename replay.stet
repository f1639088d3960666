// Plays a history on a model of the ring, on several cores.
//
// A ring soon forgets how it began. So each part of a long history is played on its own core, from
// an empty ring that's warmed up on the end of the part before. If that leaves it just as the part
// before really did, its counts are exact. If not, the part is played again, in its turn.
part proofs/replay

import parallel
import ./history { Phrases, numbers_in, unfinished_number }
import ./ring { Demand }
import ./ring_rule { Counted, PlainRing }

// Each part has a model of its own, with a few bytes for each procedure.
const max_parts = 4

// In bytes of a history's order. A smaller part isn't worth a thread.
const usual_min_part_size = 1 << 15

// A model is given about this many entries at a time, so that they stay in the cache.
const block_size = 2048

// Phrases are copied in steps of this many entries, since a fixed size needs no branch.
const copy_step = 32

pub trait Model {
  // The ring that it stands for, and what it has counted. By default that's a ring for no
  // procedures, so nothing is claimed.
  spec counted(self) -> Counted { Counted { ring: ring.empty_ring([], 0), loads: [] } }

  // The ring that some `contents` describe.
  spec ring_from(_contents: [Int], _sizes: [Int], _room: Int) -> PlainRing {
    ring.empty_ring([], 0)
  }

  // Takes each of these procedures in turn, and loads it if it's absent.
  enter(edit self, entries: [u32])
    claim @counted() == (old self).counted().after(entries)

  // Two models of one ring that give the same list will load the same from then on.
  contents(edit self) -> List<Int>
    claim @counted() == (old self).counted()
    claim @counted().ring == Self.ring_from(result, @counted().ring.sizes, @counted().ring.room)

  forget_counts(edit self)
    claim @counted() == (old self).counted().without_loads()

  // Adds the counts of a model that played what came before.
  add_counts(edit self, earlier: Self)
    claim @counted() == (old self).counted().plus(earlier.counted())
}

// A history without the entries that can't cause a load.
pub type Script {
  phrases: Phrases,  // Their ids are followed by `copy_step` of padding.
  order: [u8],
}

pub fn Script.new(recorded: Phrases, order: [u8], demands: [Demand]) -> Script {
  claim result.is_made_from(recorded, order, demands)

  var ids = List.filled(recorded.ids.size + copy_step, u32(0)), size: Size = 0
  var bounds: List<Size> = [0]
  for number in 0..recorded.count() {
    invariant size <= ids.size and has_shortened(ids[..size], bounds, recorded, number, demands)

    spec done = ids[..size]
    var previous = -1
    for at, id in recorded.get(number) {
      spec kept = shortened(recorded.phrase(number)[..at], demands)

      invariant size <= ids.size and ids[..size] == done + kept
      invariant previous == if kept.last() is some(last) { Int(last) } else { -1 }

      is_pinned = demands[id].is_pinned
      ids[size] = id
      size += Int((not is_pinned) & (id != previous))
      previous = if is_pinned { previous } else { id }
    }

    bounds.push(size)
  }

  Script { phrases: Phrases { ids, bounds }, order }
}

// Returns a model that has been given all the entries. `empty` makes one that's had none.
pub fn Script.play<M: Model + Owned>(
  self,
  empty: pure fn() -> M,
  min_part_size: Size = usual_min_part_size,
) -> M {
  spec start = empty().counted()
  claim if start == start.without_loads() and @is_phrase_start(@order.size) {
    result.counted() == start.after(@entries())
  }

  count = (@order.size / min_part_size).clamp(1, max_parts)
  starts = List.filled_by(count + 1, part => @phrase_start(@order.size * part / count))
  var parts = parallel.filled_by(count, part => {
    warm_up_start = @phrase_start(max(0, starts[part] - warm_up_size(@order.size / count)))
    @play_part(empty(), warm_up_start, starts[part], starts[part + 1])
  })

  var whole = parts.remove(0).1
  for at, (guess, model) in take parts {
    invariant if start == start.without_loads() {
      whole.counted() == start.after(@between(0, starts[at + 1]))
    }

    spec so_far = whole.counted()
    proof parts_join(self, start, starts[at + 1], starts[at + 2])
    proof ring_rule.counts_add(
      so_far.without_loads(),
      so_far,
      @between(starts[at + 1], starts[at + 2]),
    )
    prove so_far.without_loads().plus(so_far) == so_far
    if guess == whole.contents() {
      earlier = replace(edit whole, model)
      whole.add_counts(earlier)
    } else {
      @feed(edit whole, @order[starts[at + 1]..starts[at + 2]])
    }
  }

  whole
}

// Returns a model's contents after its warm-up, and the model with just this part's counts.
fn Script.play_part<M: Model + Owned>(
  self,
  take empty: M,
  warm_up_start: Size,
  from: Size,
  to: Size,
) -> (List<Int>, M) {
  spec start = (old empty).counted()
  spec warm = start.after(@between(warm_up_start, from))
  claim warm_up_start <= from <= to <= @order.size
  claim warm.ring == M.ring_from(result.0, start.ring.sizes, start.ring.room)
  claim result.1.counted() == warm.without_loads().after(@between(from, to))

  var model = empty
  @feed(edit model, @order[warm_up_start..from])
  guess = model.contents()
  model.forget_counts()
  @feed(edit model, @order[from..to])
  (guess, model)
}

// A ring of a few kilobytes takes a few thousand phrases to forget, and a larger one takes longer.
fn warm_up_size(part_size: Size) -> Size { max(min(part_size / 4, 1 << 14), part_size / 32) }

// Where the phrase number that includes this byte of the order begins.
fn Script.phrase_start(self, at: Size) -> Size {
  claim @is_phrase_start(result) and (result == at or not @is_phrase_start(at))

  @order[..at].find_last_where(byte => byte < 128).map(last => last + 1) else 0
}

// Gives a model the entries of a piece of the order. Which phrase comes next is hard to predict, so
// this avoids branching on it.
simd fn Script.feed<M: Model>(self, edit model: M, order: [u8]) {
  spec start = (old model).counted()
  claim model.counted() == start.after(@phrases.spell(numbers_in(order)))

  spec var taken = 0
  Phrases { ids, bounds } = @phrases
  var numbers = [0; 256], number: Size = 0
  var block = [u32(0); block_size + history.max_phrase_size + copy_step], size: Size = 0
  for piece in order.chunks(numbers.size) {
    invariant 0 <= taken <= order.size
      and _rest.remaining() == order[taken..].chunks(numbers.size).remaining()
    invariant number == unfinished_number(order[..taken]) and size <= block.size
    invariant model.counted().after(block[..size])
      == start.after(@phrases.spell(numbers_in(order[..taken])))

    spec earlier = @phrases.spell(numbers_in(order[..taken]))
    prove taken + piece.size <= order.size and piece == order[taken..taken + piece.size]
    var count: Size = 0
    for at, byte in piece {
      invariant count <= at and number == unfinished_number(order[..taken + at])
      invariant earlier + @phrases.spell(numbers[..count])
        == @phrases.spell(numbers_in(order[..taken + at]))
      invariant every next in numbers[..count] {
        0 <= next < bounds.size - 1 and bounds[next] < bounds[next + 1]
      }

      number = number * 128 + (byte & 127)
      is_whole = byte < 128
      numbers[count] = number
      count += Int(is_whole & (bounds[number] < bounds[number + 1]))
      number = if is_whole { 0 } else { number }
    }

    spec taken += piece.size
    for at, next in numbers[..count] {
      invariant size <= block.size
      invariant model.counted().after(block[..size])
        == start.after(earlier + @phrases.spell(numbers[..at]))

      spec waiting = block[..size]
      (first, end) = (bounds[next], bounds[next + 1])
      var from = first, to = size
      loop {
        invariant first <= from and to == size + from - first and to <= block.size
        invariant block[..size] == waiting
          and every k in first..from { ids.get(k) == block[size + k - first] }

        block[to..to + copy_step].copy_from(ids[from..from + copy_step])
        (from, to) = (from + copy_step, to + copy_step)
        if from >= end { break }
      }

      size += end - first
      prove size <= block.size and block[..size] == waiting + @phrases.phrase(next)
      proof ring_rule.entries_join(model.counted(), waiting, @phrases.phrase(next))
      proof ring_rule.entries_join(
        start,
        earlier + @phrases.spell(numbers[..at]),
        @phrases.phrase(next),
      )
      if size >= block_size {
        model.enter(block[..size])
        size = 0
      }
    }
  }

  model.enter(block[..size])
}

pub spec fn Script.entries(self) -> [u32] { @between(0, @order.size) }

// Whether it has this order, and each of these phrases in short.
pub spec fn Script.is_made_from(self, recorded: Phrases, order: [u8], demands: [Demand]) -> Bool {
  @order == order
    and @phrases.bounds.size == recorded.bounds.size
    and every number in 0..recorded.bounds.size - 1 {
      @phrases.phrase(number) == shortened(recorded.phrase(number), demands)
    }
}

pub spec fn unpinned(entries: [u32], demands: [Demand]) -> [u32] {
  entries.filter(id => not is_pinned_in(demands, id))
}

spec fn is_pinned_in(demands: [Demand], id: Int) -> Bool { demands.get(id)?.is_pinned else false }
