// Copies procedures from storage into the code area, and keeps the addresses in it right.
//
// Only two things hold an address in another procedure, and each is either current or a stub:
// - A call site's target word. It's patched when the call is first made, and put back when the
//   callee is evicted.
// - A call site's return point. The call stack holds site numbers and not addresses, so evicting a
//   caller redirects all its pending returns at once, however deep the stack is.
//
// So the interpreter jumps to either one without a test.
import ./bytecode { area_start, call_stub, return_stub, word_bytes }
import ./program { Storage }
import ./ring { Ring }

// What the loader has done since the machine was made. Loading the pins is included.
pub data Stats {
  loads: Int = 0,
  bytes_loaded: Int = 0,
  evictions: Int = 0,
  // Calls that went through the loader, because their site wasn't patched.
  indirect_calls: Int = 0,
  // Returns that had to reload an evicted caller.
  redirected_returns: Int = 0,
}

// How long the loads would take, from storage with these delays.
pub fn Stats.load_time(self, per_load: Duration, per_byte: Duration) -> Duration {
  per_load * @loads + per_byte * @bytes_loaded
}

// What the interpreter needs to know of a call site.
pub data Link { return_point: u32, window: u8 }

pub type Loader {
  pub readonly storage: Frozen<Storage>,
  pub readonly ring: Ring,
  pub readonly code: List<u32>,    // The stubs, and then the code area.
  pub readonly links: List<Link>,  // There's one for each call site.
  pub readonly stats: Stats,
  // For each procedure, the sites that have been patched to it since it was loaded. A site stays on
  // its list when its own procedure is evicted, and `is_listed` keeps it from being added twice.
  patched: List<List<Size>>,
  is_listed: List<Bool>,
  evicted: List<Size>,  // Scratch space, which saves an allocation for each load.
}

// Makes a code area that's laid out as `ring` says, and loads the pinned procedures.
pub fn Loader.new(take storage: Frozen<Storage>, take ring: Ring) -> Loader {
  var code: List<u32> = [bytecode.op_find_callee, bytecode.op_reload_caller]
  code.grow_by(ring.end, 0)
  var loader = Loader {
    code,
    links: storage.sites.map(site => Link { return_point: return_stub, window: site.window }),
    stats: Stats {},
    patched: List.filled(storage.procedures.size, List<Size>()),
    is_listed: List.filled(storage.sites.size, false),
    evicted: [],
    storage,
    ring,
  }

  for id in 0..loader.ring.slots.size {
    if loader.address_of(id) is some(address) { loader.copy_in(id, address) }
  }

  loader
}

// Where a procedure is in `code`, if it's loaded.
pub fn Loader.address_of(self, id: Size) -> Size? { area_start + (try @ring.slots[id].address) }

// Returns a procedure's address, and first loads it if it's absent.
pub fn Loader.fetch(edit self, id: Size) -> Size {
  if @address_of(id) is some(present) { return present }

  address = area_start + @ring.admit(id, edit @evicted)
  for at in 0..@evicted.size { @unlink(@evicted[at]) }
  @copy_in(id, address)
  address
}

// Handles a call that reached the stub, and returns the callee's address.
pub fn Loader.resolve_call(edit self, site_id: Size) -> Size {
  site = @storage.sites[site_id]
  @stats.indirect_calls += 1
  target = @fetch(site.callee)

  // The callee may have been loaded over its caller, and then there's no site left to patch.
  if @address_of(site.caller) is some(caller) {
    @code[caller + site.target_at] = u32(target)
    if not @is_listed[site_id] {
      @is_listed[site_id] = true
      @patched[site.callee].push(site_id)
    }
  }

  target
}

// Handles a return that reached the stub, and returns the address to go on from.
pub fn Loader.resolve_return(edit self, site_id: Size) -> Size {
  @stats.redirected_returns += 1
  _ = @fetch(@storage.sites[site_id].caller)
  @links[site_id].return_point
}

// This is the only place that reads code from storage.
fn Loader.copy_in(edit self, id: Size, address: Size) {
  procedure = @storage.procedures[id]
  @code[address..address + procedure.words.size].copy_from(procedure.words)
  for site_id in procedure.first_site..procedure.end_site {
    @links[site_id].return_point = u32(address + @storage.sites[site_id].target_at + 1)
  }

  @stats.loads += 1
  @stats.bytes_loaded += procedure.words.size * word_bytes
}

// Sends every call and return that led to an evicted procedure to a stub instead.
fn Loader.unlink(edit self, id: Size) {
  for site_id in @patched[id] {
    site = @storage.sites[site_id]
    @is_listed[site_id] = false
    if @address_of(site.caller) is some(caller) { @code[caller + site.target_at] = call_stub }
  }

  @patched[id].clear()

  procedure = @storage.procedures[id]
  for site_id in procedure.first_site..procedure.end_site {
    @links[site_id].return_point = return_stub
  }

  @stats.evictions += 1
}
