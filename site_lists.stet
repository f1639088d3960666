// Linked lists of call sites, which share one pool of items.

// A call, by its procedure and its offset there in words.
pub data Site { caller: u32, offset: u32 }

// A list is known by its first item's position in the pool.
pub const empty: u32 = 0

data Item { site: Site, next: u32 }

pub type SiteLists { items: List<Item>, free: u32 }

pub fn SiteLists.new() -> SiteLists {
  SiteLists { items: [Item { site: Site { caller: 0, offset: 0 }, next: empty }], free: empty }
}

// Whether the lists have this many items between them, and no spare ones.
pub fn SiteLists.is_full(self, limit: Int) -> Bool { @free == empty and @items.size > limit }

// Returns the list with a site added.
pub inline fn SiteLists.prepend(edit self, site: Site, list: u32) -> u32 {
  if @free == empty { @grow() }
  at = @free
  @free = replace(edit @items[at], Item { site, next: list }).next
  at
}

fn SiteLists.grow(edit self) {
  @free = u32(@items.size)
  @items.push(@items[empty])
}

// Visits a list's sites, and frees it.
pub inline fn SiteLists.drain(edit self, list: u32, visit: fn(Site)) {
  var at = list
  while at != empty {
    edit item = @items[at]
    visit(item.site)
    (at, item.next, @free) = (item.next, @free, at)
  }
}

// Returns the list with each site once.
pub fn SiteLists.without_repeats(edit self, list: u32) -> u32 {
  var sites = Set<Site>(), pruned = empty
  @drain(list, site => { sites.add(site) })
  for site in sites { pruned = @prepend(site, pruned) }
  pruned
}

pub fn SiteLists.has(self, list: u32, site: Site) -> Bool {
  var at = list
  for _ in 0..@items.size {
    item = @items.get(at) else break
    if at == empty { break }
    if item.site == site { return true }
    at = item.next
  }

  false
}
