// Why a history reads back as it was written.
part of history

// Whether the order has whole numbers of phrases that exist, and ends with `latest`.
spec fn is_readable(phrases: Phrases, order: [u8], latest: u32?) -> Bool {
  opaque

  (every bound in phrases.bounds { bound <= phrases.ids.size })
    and phrases.bounds.last() == phrases.ids.size
    and (order.last() else 0) < 128
    and (every number in numbers_in(order) { number + 1 < phrases.bounds.size })
    and latest == phrases.spell(numbers_in(order)).last()
}

// An order can be cut after any whole number, and its pieces read apart.
pub proof fn numbers_join(a: [u8], b: [u8]) {
  require unfinished_number(a) == 0
  claim numbers_in(a + b) == numbers_in(a) + numbers_in(b)
  claim unfinished_number(a + b) == unfinished_number(b)

  if b.size > 0 { numbers_join(a, b[..b.size - 1]) }
}

// Adding phrases doesn't change what the earlier ones spell.
proof fn spelling_lasts(before: Phrases, after: Phrases, numbers: [Int]) {
  require every number in numbers { after.phrase(number) == before.phrase(number) }
  claim after.spell(numbers) == before.spell(numbers)
}

pub proof fn order_is_whole(history: History) { claim (history.order.last() else 0) < 128 }
