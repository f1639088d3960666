// Copies procedures from storage into the code area, and keeps the addresses in it right.
//
// Only two things hold an address in another procedure, and each is either current or a stub:
// - A call site's target word. It's patched when the call is first made, and put back when the
//   callee is evicted.
// - A call site's return point. The call stack holds site numbers and not addresses, so evicting a
//   caller redirects all its pending returns at once, however deep the stack is.
//
// So the interpreter jumps to either one without a test.
import ./bytecode { area_start, call_stub, return_stub, word_bytes }
import ./program { Procedure, Storage }
import ./ring { Ring, Slot, keeps_pins }

// What the loader has done since the machine was made. Loading the pins is included.
pub data Stats {
  loads: Int = 0,
  bytes_loaded: Int = 0,
  evictions: Int = 0,
  // Calls that went through the loader, because their site wasn't patched.
  indirect_calls: Int = 0,
  // Returns that had to reload an evicted caller.
  redirected_returns: Int = 0,
}

// How long the loads would take, from storage with these delays.
pub fn Stats.load_time(self, per_load: Duration, per_byte: Duration) -> Duration {
  per_load * @loads + per_byte * @bytes_loaded
}

// What the interpreter needs to know of a call site.
pub data Link { return_point: u32, window: u8 }

pub type Loader {
  pub readonly storage: Frozen<Storage>,
  pub readonly ring: Ring,
  pub readonly code: List<u32>,    // The stubs, and then the code area.
  pub readonly links: List<Link>,  // There's one for each call site.
  pub readonly stats: Stats,
  // For each procedure, the sites that have been patched to it since it was loaded. A site stays on
  // its list when its own procedure is evicted, and `is_listed` keeps it from being added twice.
  patched: List<List<Size>>,
  is_listed: List<Bool>,
  evicted: List<Size>,  // Scratch space, which saves an allocation for each load.
}

// Makes a code area that's laid out as `ring` says, and loads the pinned procedures.
pub fn Loader.new(take storage: Frozen<Storage>, take ring: Ring) -> Loader {
  proved require has_slots_for(ring.slots, storage.procedures)
  claim result.is_sound() and result.ring.slots == old ring.slots

  var code: List<u32> = [bytecode.op_find_callee, bytecode.op_reload_caller]
  code.grow_by(ring.end, 0)
  var loader = Loader {
    code,
    links: storage.sites.map(site => Link { return_point: return_stub, window: site.window }),
    stats: Stats {},
    patched: List.filled(storage.procedures.size, List<Size>()),
    is_listed: List.filled(storage.sites.size, false),
    evicted: [],
    storage,
    ring,
  }

  for id in 0..loader.ring.slots.size {
    invariant loader.has_tables() and loader.ring.slots == old ring.slots
    invariant every done in 0..id { loader.is_intact(done) }
    invariant every site_id, site in loader.storage.sites {
      if site.caller < id or loader.place_of(site.caller) is none {
        loader.call_is_right(site_id, []) and loader.return_is_right(site_id, [])
      }
    }

    if loader.address_of(id) is some(address) { loader.copy_in(id, address) }
  }

  loader
}

// Where a procedure is in `code`, if it's loaded.
pub fn Loader.address_of(self, id: Size) -> Size? { area_start + (try @ring.slots[id].address) }

// Returns a procedure's address, and first loads it if it's absent.
pub fn Loader.fetch(edit self, id: Size) -> Size {
  proved require @is_sound()
  claim @is_sound() and @place_of(id) == result and keeps_pins(old @ring.slots, @ring.slots)

  if @address_of(id) is some(present) { return present }

  address = area_start + @ring.admit(id, edit @evicted)
  @copy_in(id, address)
  prove @has_tables()
  prove @is_all_intact()
  prove @calls_are_right(@evicted)
  while @evicted.pop() is some(victim) {
    invariant @is_sound_but_for(@evicted)
    invariant every other in @evicted { @place_of(other) is none }

    @unpatch_calls_to(victim)
    @redirect_returns_to(victim)
    @stats.evictions += 1
  }

  address
}

// Handles a call that reached the stub, and returns the callee's address.
pub fn Loader.resolve_call(edit self, site_id: Size) -> Size {
  proved require @is_sound()
  claim @is_sound() and keeps_pins(old @ring.slots, @ring.slots)
  claim @place_of(@storage.sites[site_id].callee) == result

  site = @storage.sites[site_id]
  @stats.indirect_calls += 1
  target = @fetch(site.callee)

  // The callee may have been loaded over its caller, and then there's no site left to patch.
  if @address_of(site.caller) is some(caller) {
    @code[caller + site.target_at] = u32(target)
    if not @is_listed[site_id] {
      @is_listed[site_id] = true
      @patched[site.callee].push(site_id)
    }
  }

  target
}

// Handles a return that reached the stub, and returns the address to go on from.
pub fn Loader.resolve_return(edit self, site_id: Size) -> Size {
  proved require @is_sound()
  claim @is_sound() and keeps_pins(old @ring.slots, @ring.slots)
  claim result == @links[site_id].return_point and result != return_stub

  @stats.redirected_returns += 1
  _ = @fetch(@storage.sites[site_id].caller)
  @links[site_id].return_point
}

// This is the only place that reads code from storage.
fn Loader.copy_in(edit self, id: Size, address: Size) {
  proved require @links.size == @storage.sites.size
  claim @code.size == old @code.size and @links.size == old @links.size
  claim every at, word in @storage.procedures[id].words { @code[address + at] == word }
  claim every at, word in old @code {
    address <= at < address + @storage.procedures[id].words.size or @code[at] == word
  }

  claim every at, site in @storage.sites {
    @links[at].return_point
      == if site.caller == id {
        address + site.target_at + 1
      } else {
        Int((old self).links[at].return_point)
      }
  }

  procedure = @storage.procedures[id]
  @code[address..address + procedure.words.size].copy_from(procedure.words)
  for site_id in procedure.first_site..procedure.end_site {
    @links[site_id].return_point = u32(address + @storage.sites[site_id].target_at + 1)
  }

  @stats.loads += 1
  @stats.bytes_loaded += procedure.words.size * word_bytes
}

// A listed site's caller may have been evicted or moved since it was patched. So this writes where
// the caller is now, and never to a remembered address.
fn Loader.unpatch_calls_to(edit self, id: Size) {
  proved require @has_tables() and @is_all_intact() and @calls_are_right(@evicted + [id])
  claim @has_tables() and @is_all_intact() and @calls_are_right(@evicted)

  while @patched[id].pop() is some(site_id) {
    invariant @has_tables() and @is_all_intact() and @calls_are_right(@evicted + [id])

    site = @storage.sites[site_id]
    @is_listed[site_id] = false
    if @address_of(site.caller) is some(caller) { @code[caller + site.target_at] = call_stub }
  }
}

fn Loader.redirect_returns_to(edit self, id: Size) {
  proved require @links.size == @storage.sites.size
  claim @links.size == old @links.size
  claim every at, site in @storage.sites {
    @links[at].return_point
      == if site.caller == id { return_stub } else { (old self).links[at].return_point }
  }

  procedure = @storage.procedures[id]
  for site_id in procedure.first_site..procedure.end_site {
    @links[site_id].return_point = return_stub
  }
}

// The claims above are written in terms of these definitions, which are never compiled.

// Every loaded procedure is intact, and no call or return leads to space that has been reused.
pub spec fn Loader.is_sound(self) -> Bool { @is_sound_but_for([]) }

// The same, partway through a load, when the procedures in `stale` have just been evicted.
spec fn Loader.is_sound_but_for(self, stale: [Int]) -> Bool {
  @has_tables() and @is_all_intact() and @calls_are_right(stale) and @returns_are_right(stale)
}

spec fn Loader.is_all_intact(self) -> Bool {
  every id in 0..@storage.procedures.size { @is_intact(id) }
}

spec fn Loader.calls_are_right(self, stale: [Int]) -> Bool {
  every site_id in 0..@storage.sites.size { @call_is_right(site_id, stale) }
}

spec fn Loader.returns_are_right(self, stale: [Int]) -> Bool {
  every site_id in 0..@storage.sites.size { @return_is_right(site_id, stale) }
}

pub spec fn Loader.place_of(self, id: Int) -> Int? {
  area_start + (try (try @ring.slots.get(id)).address)
}

// A loaded procedure has its stored words, apart from its calls' targets.
spec fn Loader.is_intact(self, id: Int) -> Bool {
  address = @place_of(id) else return true
  procedure = @storage.procedures.get(id) else return false
  every at, word in procedure.words {
    @code.get(address + at) == word
      or any site in @storage.sites { site.caller == id and site.target_at == at }
  }
}

// A loaded call goes to the stub, or else to its callee's first word, and is listed for unpatching.
spec fn Loader.call_is_right(self, site_id: Int, stale: [Int]) -> Bool {
  site = @storage.sites.get(site_id) else return false
  caller = @place_of(site.caller) else return true
  target = @code.get(caller + site.target_at) else return false
  target == call_stub
    or (@is_listed.get(site_id) == true
      and (@place_of(site.callee) == Int(target) or stale.has(site.callee)))
}

// A call returns to just after itself if its caller is loaded, and otherwise to the stub.
spec fn Loader.return_is_right(self, site_id: Int, stale: [Int]) -> Bool {
  site = @storage.sites.get(site_id) else return false
  link = @links.get(site_id) else return false
  if @place_of(site.caller) is some(caller) {
    link.return_point == caller + site.target_at + 1
  } else {
    link.return_point == return_stub or stale.has(site.caller)
  }
}

// The tables fit the program and agree with each other, and the stubs are in place.
spec fn Loader.has_tables(self) -> Bool {
  has_slots_for(@ring.slots, @storage.procedures)
    and @code.size == area_start + @ring.end
    and @code[call_stub] == bytecode.op_find_callee
    and @code[return_stub] == bytecode.op_reload_caller
    and @links.size == @storage.sites.size
    and @is_listed.size == @storage.sites.size
    and @patched.size == @storage.procedures.size
    and every site_id, site in @storage.sites {
      not @is_listed[site_id] or @patched[site.callee].has(site_id)
    }
}

pub spec fn has_slots_for(slots: [Slot], procedures: [Procedure]) -> Bool {
  slots.size == procedures.size
    and every id, slot in slots { slot.size == procedures[id].words.size }
}
