// Linked lists of call sites, which share one pool of items.

// A call, by its procedure and its offset there in words.
pub data Site { caller: u32, offset: u32 }

// A list is known by its first item's position in the pool.
pub const empty: u32 = 0

// To the claims, it's known by its owner, which is a procedure's id. The free list has this one.
const no_owner = -1

// Which list an item is in, and how many items that has from this one on.
spec data Tag { owner: Int = no_owner, rank: Int }

data Item { site: Site = Site { caller: 0, offset: 0 }, next: u32 = empty, tag: ProofOnly<Tag> }

pub type SiteLists { items: List<Item>, free: u32 }

pub fn SiteLists.new() -> SiteLists {
  claim every owner: u32 { result.begins_at(owner, empty) }

  SiteLists { items: [Item { tag: proof_only(Tag { rank: 0 }) }], free: empty }
}

// Whether the lists have this many items between them, and no spare ones.
pub fn SiteLists.is_full(self, limit: Int) -> Bool { @free == empty and @items.size > limit }

// Returns the list with a site added.
pub inline fn SiteLists.prepend(edit self, site: Site, list: u32, owner: u32) -> u32 {
  proved require @begins_at(owner, list)
  claim @begins_at(owner, result) and @keeps_others(old self, owner)
  claim every other: Site {
    @holds(owner, other) == (other == site or (old self).holds(owner, other))
  }

  if @free == empty { @grow() }
  at = @free
  spec tag = Tag { owner, rank: @items[list].tag.rank + 1 }
  @free = replace(edit @items[at], Item { site, next: list, tag: proof_only(tag) }).next
  at
}

fn SiteLists.grow(edit self) {
  @free = u32(@items.size)
  @items.push(Item { tag: proof_only(Tag { rank: 1 }) })
}

// Removes a list's first site.
pub inline fn SiteLists.pop(edit self, edit list: u32, owner: u32) -> Site {
  claim if (old self).begins_at(owner, old list) and old list != empty {
    @begins_at(owner, list) and @keeps_others(old self, owner) and every other: Site {
      (old self).holds(owner, other) == (other == result or @holds(owner, other))
    }
  }

  spec tag = Tag { rank: (@items.get(@free)?.tag.rank else 0) + 1 }
  edit item = @items[list]
  (list, item.next, item.tag, @free) = (item.next, @free, proof_only(tag), list)
  item.site
}

// Returns the list with each site once.
pub fn SiteLists.without_repeats(edit self, list: u32, owner: u32) -> u32 {
  proved require @begins_at(owner, list)
  claim @begins_at(owner, result) and @keeps_others(old self, owner)
  claim every site: Site { @holds(owner, site) == (old self).holds(owner, site) }

  var sites = Set<Site>(), rest = list
  while rest != empty {
    invariant @begins_at(owner, rest) and @keeps_others(old self, owner)
    invariant every site: Site {
      (old self).holds(owner, site) == (sites.has(site) or @holds(owner, site))
    }

    sites.add(@pop(edit rest, owner))
  }

  for site in sites { rest = @prepend(site, rest, owner) }

  rest
}

// Whether the pool is in order, and `list` is the whole of an owner's list.
pub spec fn SiteLists.begins_at(self, owner: Int, list: Int) -> Bool {
  opaque
  are_linked(@items) and is_first(@items, @free, no_owner) and is_first(@items, list, owner)
}

// Whether an owner's list has a site.
pub spec fn SiteLists.holds(self, owner: Int, site: Site) -> Bool {
  opaque

  claim not (result and @begins_at(owner, empty))

  any at in 1..@items.size { @items[at].tag.owner == owner and @items[at].site == site }
}

// Whether every list but one is as it was.
pub spec fn SiteLists.keeps_others(self, before: SiteLists, changed: Int) -> Bool {
  every owner: u32 {
    owner == changed
      or ((every site: Site { @holds(owner, site) == before.holds(owner, site) })
        and every list: u32 { @begins_at(owner, list) == before.begins_at(owner, list) })
  }
}

// Each item leads to the next of its own list, so no list has a loop or shares an item.
spec fn are_linked(items: [Item]) -> Bool {
  items.size > 0 and items[empty].tag.rank == 0 and every at in 1..items.size {
    Item { next, tag, .. } = items[at]
    next < items.size
      and 0 < tag.rank == items[next].tag.rank + 1
      and (next == empty or items[next].tag.owner == tag.owner)
      and every other in 1..items.size { other == at or items[other].tag != tag }
  }
}

spec fn is_first(items: [Item], first: Int, owner: Int) -> Bool {
  0 <= first < items.size
    and (first == empty or items[first].tag.owner == owner)
    and every at in 1..items.size {
      items[at].tag.owner != owner or items[at].tag.rank <= items[first].tag.rank
    }
}
