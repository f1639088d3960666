// Copies procedures from storage into the code area, and keeps the addresses in it right.
//
// Only two things hold an address in another procedure:
// - A patched call. It's patched when it's first made, and put back when the callee is evicted.
// - A return point, which is an offset from its caller's address in the ring's table. Evicting the
//   caller sets that to `absent`, and so redirects all its pending returns at once, however deep
//   the stack is. They then lead past the end of the area, where the loader takes over.
import ./bytecode { op_call, op_patched_call, word_bytes }
import ./program { Storage }
import ./ring { Ring, Slot, absent }
import ./site_lists { Site, SiteLists }

// The interpreter may read this many bytes from the start of any instruction. That's more than the
// longest sequence takes, with its texts.
pub const read_ahead = 256

// What the loader has done since the machine was made. Loading the pins is included.
pub data Stats {
  loads: Int = 0,
  bytes_loaded: Int = 0,
  evictions: Int = 0,
  // Calls that went through the loader, because their site wasn't patched.
  indirect_calls: Int = 0,
  // Returns that had to reload an evicted caller.
  redirected_returns: Int = 0,
}

// How long the loads would take, from storage with these delays.
pub fn Stats.load_time(self, per_load: Duration, per_byte: Duration) -> Duration {
  per_load * @loads + per_byte * @bytes_loaded
}

pub type Loader {
  pub readonly storage: Frozen<Storage>,
  pub readonly ring: Ring,
  pub readonly code: List<u8>,     // The code area, and then `read_ahead` bytes of padding.
  pub readonly owners: List<u32>,  // At each loaded procedure's address, this has its id.
  pub readonly stats: Stats,
  // A loaded procedure's note in the ring is one of these, with the sites to unpatch if it's
  // evicted. A site stays on it when its own procedure is evicted, so it may be added again.
  lists: SiteLists,
}

// Makes a code area that's laid out as `ring` says, and loads the pinned procedures.
pub fn Loader.new(take storage: Frozen<Storage>, take ring: Ring) -> Loader {
  require has_slots_for(ring.slots, storage.value)
  tested claim result.is_sound()
  claim result.ring == old ring

  var loader = Loader {
    code: List.filled(Int(ring.end) * word_bytes + read_ahead, 0),
    owners: List.filled(ring.end, 0),
    stats: Stats {},
    lists: SiteLists.new(),
    storage,
    ring,
  }

  for id in 0..loader.ring.slots.size {
    address = loader.address_of(u32(id))
    if address != absent { loader.copy_in(u32(id), address) }
  }

  loader
}

fn has_slots_for(slots: [Slot], storage: Storage) -> Bool {
  slots.size + 1 == storage.starts.size and every id, slot in slots {
    Int(storage.starts[id]) + slot.size == storage.starts[id + 1]
  }
}

// Where a procedure is in the area, in words. That's `absent` if it isn't loaded.
pub inline fn Loader.address_of(self, id: u32) -> u32 { @ring.slots[id].address }

// Returns a procedure's address, and first loads it if it's absent.
pub inline fn Loader.fetch(edit self, id: u32) -> u32 {
  tested claim if (old self).is_sound() { @is_sound() }
  claim @address_of(id) == result and result != absent and @ring.keeps_pins(old @ring)

  present = @address_of(id)
  if present != absent { return present }

  address = @ring.admit(id, (victim, sites, slots) => {
    @stats.evictions += 1
    if sites != site_lists.empty { unpatch(edit @lists, sites, victim, slots, edit @code) }
  })

  @copy_in(id, address)
  address
}

// Handles a call that isn't patched, and returns the callee's address.
pub simd fn Loader.resolve_call(edit self, site: Site, callee: u32) -> u32 {
  tested claim if (old self).is_sound() and @is_stored_call(site, callee) { @is_sound() }
  claim @address_of(callee) == result and result != absent and @ring.keeps_pins(old @ring)

  @stats.indirect_calls += 1
  target = @fetch(callee)

  // The callee may have been loaded over its caller, and then there's no site left to patch.
  caller = @address_of(site.caller)
  if caller == absent { return target }
  write_call(edit @code, Int(caller) + site.offset, op_patched_call, target)

  // A caller that's sure to be evicted first takes its patches with it.
  if not @ring.outlasts(target, caller) {
    if @lists.is_full(2 * @storage.site_count + @ring.slots.size) { @remove_repeats() }
    @ring.set_note(callee, @lists.prepend(site, @ring.slots[callee].note, callee))
  }

  target
}

// Handles a return that was redirected, and returns the caller's new address.
pub simd fn Loader.resolve_return(edit self, caller: u32) -> u32 {
  tested claim if (old self).is_sound() { @is_sound() }
  claim @address_of(caller) == result and result != absent and @ring.keeps_pins(old @ring)

  @stats.redirected_returns += 1
  @fetch(caller)
}

// This is the only place that reads code from storage.
inline fn Loader.copy_in(edit self, id: u32, address: u32) {
  from = Int(@storage.starts[id]) * word_bytes
  to = Int(address) * word_bytes
  size = Int(@ring.slots[id].size) * word_bytes
  copy_bytes(@storage.code[from..from + size], edit @code[to..to + size])
  @owners[address] = id
  @stats.loads += 1
  @stats.bytes_loaded += size
}

// Most procedures that are loaded are small, and for those two moves of a fixed size beat a call.
inline fn copy_bytes(from: [u8], edit to: [u8]) {
  require from.size == to.size

  size = from.size
  if 32 <= size <= 64 {
    to[..32].copy_from(from[..32])
    to[size - 32..].copy_from(from[size - 32..])
  } else {
    to.copy_from(from)
  }
}

inline fn write_call(edit code: [u8], address: Int, opcode: u8, operand: u32) {
  edit call = code[address * word_bytes..(address + 2) * word_bytes]
  call[0] = opcode
  call.store_le32(word_bytes, operand)
}

// Puts back the calls to an evicted procedure. A site's caller may have been evicted or moved since
// it was patched. So this writes where the caller is now, and never to a remembered address.
fn unpatch(edit lists: SiteLists, sites: u32, callee: u32, slots: [Slot], edit code: [u8]) {
  var rest = sites
  while rest != site_lists.empty {
    site = lists.pop(edit rest, callee)
    caller = slots[site.caller].address
    if caller != absent {
      write_call(edit code, Int(caller) + site.offset, op_call, callee)
    }
  }
}

// A list only keeps growing if the head keeps skipping its procedure, while its callers come and
// go. This is called seldom enough to cost little for each site that's added.
fn Loader.remove_repeats(edit self) {
  for id in 0..u32(@ring.slots.size) {
    @ring.set_note(id, @lists.without_repeats(@ring.slots[id].note, id))
  }
}

// The claims above are written in terms of these definitions, which are never built.

// Every loaded procedure is intact, and no call leads to space that has been reused.
pub spec fn Loader.is_sound(self) -> Bool {
  @code.size == Int(@ring.end) * word_bytes + read_ahead
    and has_slots_for(@ring.slots, @storage.value)
    and every id, slot in @ring.slots { slot.address == absent or @is_intact(u32(id)) }
}

// A loaded procedure has its stored words, apart from its patched calls.
spec fn Loader.is_intact(self, id: u32) -> Bool {
  @owners.get(@address_of(id)) == id and every at in 0..Int(@ring.slots[id].size) {
    @loaded_word(id, at) == @stored_word(id, at)
      or @is_patched_right(id, at)
      or (at > 0 and @is_patched_right(id, at - 1))
  }
}

// A patched call leads to its callee's first word, and won't outlive the callee there.
spec fn Loader.is_patched_right(self, id: u32, at: Int) -> Bool {
  site = Site { caller: id, offset: u32(at) }
  callee = @stored_word(id, at + 1)
  target = @ring.slots.get(callee)?.address else absent
  @is_stored_call(site, callee)
    and @loaded_word(id, at) == @stored_word(id, at) - op_call + op_patched_call
    and target != absent
    and @loaded_word(id, at + 1) == target
    and (@ring.outlasts(target, @address_of(id)) or @lists.holds(callee, site))
}

spec fn Loader.is_stored_call(self, site: Site, callee: Int) -> Bool {
  @stored_word(site.caller, site.offset) % 256 == op_call
    and @stored_word(site.caller, Int(site.offset) + 1) == callee
}

// These two are -1 outside the code.
spec fn Loader.loaded_word(self, id: u32, at: Int) -> Int {
  @code.le32((@address_of(id) + at) * word_bytes).map(word => Int(word)) else -1
}

spec fn Loader.stored_word(self, id: u32, at: Int) -> Int {
  @storage.code.le32((@storage.starts[id] + at) * word_bytes).map(word => Int(word)) else -1
}
