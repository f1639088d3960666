fn SiteLists.take_offsets(edit self, list: u32, owner: u32) -> List<u32> {
  var offsets = List<u32>(), rest = list
  while rest != empty { offsets.push(@pop(edit rest, owner).offset) }
  offsets.sorted()
}

fn SiteLists.has(self, list: u32, site: Site) -> Bool {
  var at = list
  while at != empty and @items[at].site != site { at = @items[at].next }
  at != empty
}

test "lists keep their own sites, and reuse the items of one that's drained" (
  a: List<u8>,
  b: List<u8>,
) {
  var lists = SiteLists.new(), first = empty, second = empty
  for offset in a { first = lists.prepend(Site { caller: 0, offset }, first, 1) }
  for offset in b {
    second = lists.prepend(Site { caller: 1, offset }, second, 2)
  }

  expect a.all(offset => lists.has(first, Site { caller: 0, offset }))
  expect not a.any(offset => lists.has(second, Site { caller: 0, offset }))

  second = lists.without_repeats(second, 2)
  expect lists.take_offsets(first, 1) == a.map(offset => u32(offset)).sorted()
  first = empty
  for offset in a { first = lists.prepend(Site { caller: 2, offset }, first, 1) }
  expect lists.items.size == 1 + a.size + b.size
  expect lists.take_offsets(second, 2) == Set.of(b).map(offset => u32(offset)).sorted()
}
