// Why leaving entries out of a script, or playing it in parts, doesn't change what's counted.
part of replay

// A phrase without the pinned procedures, or any that then follows itself.
spec fn shortened(phrase: [u32], demands: [Demand]) -> [u32] {
  id = phrase.last() else return []
  before = shortened(phrase[..phrase.size - 1], demands)
  if is_pinned_in(demands, id) or before.last() == id { before } else { before + [id] }
}

// Whether these are the ids and bounds of the first `count` phrases, in short.
spec fn has_shortened(
  ids: [u32],
  bounds: [Size],
  recorded: Phrases,
  count: Int,
  demands: [Demand],
) -> Bool {
  bounds.size == count + 1 and bounds.last() == ids.size and every number in 0..count {
    bounds[number] <= bounds[number + 1] <= ids.size
      and ids[bounds[number]..bounds[number + 1]] == shortened(recorded.phrase(number), demands)
  }
}

// A script makes a ring load just what its history does, apart from the pins.
pub proof fn script_is_faithful(
  start: Counted,
  script: Script,
  recorded: Phrases,
  order: [u8],
  demands: [Demand],
) {
  require script.is_made_from(recorded, order, demands)
  claim start.after(script.entries())
    == start.after(unpinned(recorded.spell(numbers_in(order)), demands))

  phrases_are_faithful(start, script.phrases, recorded, numbers_in(order), demands)
}

proof fn shortening_is_harmless(start: Counted, phrase: [u32], demands: [Demand]) {
  claim start.after(shortened(phrase, demands)) == start.after(unpinned(phrase, demands))

  if phrase.last() is some(id) {
    earlier = phrase[..phrase.size - 1]
    before = shortened(earlier, demands)
    shortening_is_harmless(start, earlier, demands)
    ring_rule.entries_join(start, before, [id])
    ring_rule.entries_join(start, unpinned(earlier, demands), [id])
    if before.last() == id { ring_rule.repeat_is_harmless(start, before, id) }
  }
}

proof fn phrases_are_faithful(
  start: Counted,
  short: Phrases,
  recorded: Phrases,
  numbers: [Int],
  demands: [Demand],
) {
  require every number in numbers {
    short.phrase(number) == shortened(recorded.phrase(number), demands)
  }

  claim start.after(short.spell(numbers)) == start.after(unpinned(recorded.spell(numbers), demands))

  if numbers.last() is some(number) {
    earlier = numbers[..numbers.size - 1]
    (before, last) =
      (unpinned(recorded.spell(earlier), demands), unpinned(recorded.phrase(number), demands))
    phrases_are_faithful(start, short, recorded, earlier, demands)
    shortening_is_harmless(start.after(before), recorded.phrase(number), demands)
    ring_rule.entries_join(start, short.spell(earlier), short.phrase(number))
  }
}

spec fn Script.is_phrase_start(self, at: Int) -> Bool {
  at == 0 or (0 < at <= @order.size and @order[at - 1] < 128)
}

// The entries of a piece of the order.
spec fn Script.between(self, from: Int, to: Int) -> [u32] {
  opaque

  if 0 <= from <= to <= @order.size { @phrases.spell(numbers_in(@order[from..to])) } else { [] }
}

proof fn parts_join(script: Script, start: Counted, from: Int, to: Int) {
  require script.is_phrase_start(from), from <= to <= script.order.size
  claim start.after(script.between(0, to))
    == start.after(script.between(0, from)).after(script.between(from, to))

  history.numbers_join(script.order[..from], script.order[from..to])
  ring_rule.entries_join(start, script.between(0, from), script.between(from, to))
}
