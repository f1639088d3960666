// Plays a history on a model of the ring, on several cores.
//
// A ring soon forgets how it began. So each part of a long history is played on its own core, from
// an empty ring that's warmed up on the end of the part before. If that leaves it just as the part
// before really did, its counts are exact. If not, the part is played again, in its turn.
import parallel
import ./history { Phrases }
import ./ring { Demand }

// Each part has a model of its own, with a few bytes for each procedure.
const max_parts = 4

// In bytes of a history's order. A smaller part isn't worth a thread.
const usual_min_part_size = 1 << 15

// A model is given about this many entries at a time, so that they stay in the cache.
const block_size = 2048

// Phrases are copied in steps of this many entries, since a fixed size needs no branch.
const copy_step = 32

pub trait Model {
  // Takes each of these procedures in turn, and loads it if it's absent.
  enter(edit self, entries: [u32])

  // Two models of one ring that give the same list will load the same from then on.
  contents(edit self) -> List<Int>

  forget_counts(edit self)

  // Adds the counts of a model that played what came before.
  add_counts(edit self, earlier: Self)
}

// A history without the entries that can't cause a load.
pub type Script {
  phrases: Phrases,  // Their ids are followed by `copy_step` of padding.
  order: [u8],
}

pub fn Script.new(recorded: Phrases, order: [u8], demands: [Demand]) -> Script {
  var ids = List.filled(recorded.ids.size + copy_step, u32(0)), size: Size = 0
  var bounds: List<Size> = [0]
  for number in 0..recorded.count() {
    var previous = -1
    for id in recorded.get(number) {
      is_pinned = demands[id].is_pinned
      ids[size] = id
      size += Int((not is_pinned) & (id != previous))
      previous = if is_pinned { previous } else { id }
    }

    bounds.push(size)
  }

  Script { phrases: Phrases { ids, bounds }, order }
}

// Returns a model that has been given all the entries. `empty` makes one that's had none.
pub fn Script.play<M: Model + Owned>(
  self,
  empty: pure fn() -> M,
  min_part_size: Size = usual_min_part_size,
) -> M {
  count = (@order.size / min_part_size).clamp(1, max_parts)
  starts = List.filled_by(count + 1, part => @phrase_start(@order.size * part / count))
  var parts = parallel.filled_by(count, part => {
    var model = empty()
    warm_up_start = @phrase_start(max(0, starts[part] - warm_up_size(@order.size / count)))
    @feed(edit model, @order[warm_up_start..starts[part]])
    guess = model.contents()
    model.forget_counts()
    @feed(edit model, @order[starts[part]..starts[part + 1]])
    (guess, model)
  })

  var whole = parts.remove(0).1
  for at, (guess, model) in take parts {
    if guess == whole.contents() {
      earlier = replace(edit whole, model)
      whole.add_counts(earlier)
    } else {
      @feed(edit whole, @order[starts[at + 1]..starts[at + 2]])
    }
  }

  whole
}

// A ring of a few kilobytes takes a few thousand phrases to forget, and a larger one takes longer.
fn warm_up_size(part_size: Size) -> Size { max(min(part_size / 4, 1 << 14), part_size / 32) }

// Where the phrase number that includes this byte of the order begins.
fn Script.phrase_start(self, at: Size) -> Size {
  @order[..at].find_last_where(byte => byte < 128).map(last => last + 1) else 0
}

// Gives a model the entries of a piece of the order. Which phrase comes next is hard to predict, so
// this avoids branching on it.
simd fn Script.feed<M: Model>(self, edit model: M, order: [u8]) {
  Phrases { ids, bounds } = @phrases
  var numbers = [0; 256], number: Size = 0
  var block = [u32(0); block_size + history.max_phrase_size + copy_step], size: Size = 0
  for piece in order.chunks(numbers.size) {
    var count: Size = 0
    for byte in piece {
      number = number * 128 + (byte & 127)
      is_whole = byte < 128
      numbers[count] = number
      count += Int(is_whole & (bounds[number] < bounds[number + 1]))
      number = if is_whole { 0 } else { number }
    }

    for next in numbers[..count] {
      (start, end) = (bounds[next], bounds[next + 1])
      var from = start, to = size
      loop {
        block[to..to + copy_step].copy_from(ids[from..from + copy_step])
        (from, to) = (from + copy_step, to + copy_step)
        if from >= end { break }
      }

      size += end - start
      if size >= block_size {
        model.enter(block[..size])
        size = 0
      }
    }
  }

  model.enter(block[..size])
}
