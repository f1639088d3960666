fn SiteLists.take_offsets(edit self, list: u32) -> List<u32> {
  var offsets = List<u32>()
  @drain(list, site => offsets.push(site.offset))
  offsets.sorted()
}

test "lists keep their own sites, and reuse the items of one that's drained" (
  a: List<u8>,
  b: List<u8>,
) {
  var lists = SiteLists.new(), first = empty, second = empty
  for offset in a { first = lists.prepend(Site { caller: 0, offset }, first) }
  for offset in b { second = lists.prepend(Site { caller: 1, offset }, second) }
  expect a.all(offset => lists.has(first, Site { caller: 0, offset }))
  expect not a.any(offset => lists.has(second, Site { caller: 0, offset }))

  second = lists.without_repeats(second)
  expect lists.take_offsets(first) == a.map(offset => u32(offset)).sorted()
  first = empty
  for offset in a { first = lists.prepend(Site { caller: 2, offset }, first) }
  expect lists.items.size == 1 + a.size + b.size
  expect lists.take_offsets(second) == Set.of(b).map(offset => u32(offset)).sorted()
}
