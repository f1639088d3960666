// Copies procedures from storage into the code area, and keeps the addresses in it right.
//
// Only two things hold an address in another procedure:
// - A patched call. It's patched when it's first made, and put back when the callee is evicted.
// - A return point, which is an offset from its caller's address in the ring's table. Evicting the
//   caller sets that to `absent`, and so redirects all its pending returns at once, however deep
//   the stack is. They then lead past the end of the area, where the loader takes over.
part proofs/loader

import ./bytecode { op_call, op_patched_call, word_bytes }
import ./layout { is_instruction, offset_of }
import ./program { Storage }
import ./ring { Demand, Ring, Slot, absent }
import ./site_lists { Site, SiteLists }

// The interpreter may read this many bytes from the start of any instruction. That's more than the
// longest sequence takes, with its texts.
pub const read_ahead = 256

// What the loader has done since the machine was made. Loading the pins is included.
pub data Stats {
  loads: Int = 0,
  bytes_loaded: Int = 0,
  evictions: Int = 0,
  // Calls that went through the loader, because their site wasn't patched.
  indirect_calls: Int = 0,
  // Returns that had to reload an evicted caller.
  redirected_returns: Int = 0,
}

// How long the loads would take, from storage with this delay and speed. The total is rounded up to
// a whole microsecond, and one that's too long for a Duration gives the longest Duration.
pub fn Stats.load_time(self, per_load: Duration, bytes_per_second: Int) -> Duration {
  require bytes_per_second > 0
  claim never panics

  // It's time enough, unless there's no longer Duration, and no shorter one would be.
  claim @loads_within(result, per_load, bytes_per_second) or every time: Duration { time <= result }
  claim every time: Duration {
    if time < result { not @loads_within(time, per_load, bytes_per_second) }
  }

  waiting = i128(per_load.micros()) * @loads
  reading = (i128(@bytes_loaded) * 1s.micros()).div_round(bytes_per_second, :ceiling) else never

  // Multiplying by 1us clamps the total further, to a Duration's range.
  Int((waiting + reading).clamp(Int.min_value(), Int.max_value())) * 1us
}

// Whether all the bytes can be read in what's left of `time` after the delays. Nothing is rounded.
spec fn Stats.loads_within(
  self,
  time: Duration,
  per_load: Duration,
  bytes_per_second: Int,
) -> Bool {
  micros_left = time.micros() - per_load.micros() * @loads
  micros_left * bytes_per_second >= @bytes_loaded * 1_000_000
}

pub type Loader {
  pub readonly storage: Frozen<Storage>,
  pub readonly ring: Ring,
  pub readonly code: List<u8>,     // The code area, and then `read_ahead` bytes of padding.
  pub readonly owners: List<u32>,  // At each loaded procedure's address, this has its id.
  pub readonly stats: Stats,
  // A loaded procedure's note in the ring is one of these, with the sites to unpatch if it's
  // evicted. A site stays on it when its own procedure is evicted, so it may be added again.
  lists: SiteLists,
}

// Makes a code area that's laid out as `ring` says, and loads the pinned procedures.
pub fn Loader.new(take storage: Frozen<Storage>, take ring: Ring) -> Loader {
  require has_slots_for(ring.slots, storage.value)
  proved require every slot in ring.slots { slot.note == site_lists.empty }
  claim result.is_sound()
  claim result.ring == old ring and identical(result.storage, old storage)

  var loader = Loader {
    code: List.filled(Int(ring.end) * word_bytes + read_ahead, 0),
    owners: List.filled(ring.end, 0),
    stats: Stats {},
    lists: SiteLists.new(),
    storage,
    ring,
  }

  for id in 0..loader.ring.slots.size {
    invariant loader.has_tables()
    invariant every done in 0..id {
      at = loader.ring.slots[done].address
      at == absent
        or (loader.owners.get(at) == u32(done)
          and is_copied(loader.storage.value, loader.code, done, at))
    }

    address = loader.address_of(u32(id))
    if address != absent { loader.copy_in(u32(id), address) }
  }

  proof pins_are_loaded(loader.storage.value, loader.ring.slots, loader.code)
  loader
}

fn has_slots_for(slots: [Slot], storage: Storage) -> Bool {
  slots.size + 1 == storage.starts.size and every id, slot in slots {
    Int(storage.starts[id]) + slot.size == storage.starts[id + 1]
  }
}

// Where a procedure is in the area, in words. That's `absent` if it isn't loaded.
pub inline fn Loader.address_of(self, id: u32) -> u32 { @ring.slots[id].address }

// Returns a procedure's address, and first loads it if it's absent.
pub inline fn Loader.fetch(edit self, id: u32) -> u32 {
  proved require @is_sound()
  claim @is_sound() and @keeps_patches(old self)
  claim @address_of(id) == result and result != absent and @ring.keeps_pins(old @ring)

  // It loads by the ring's rule, and counts what it loads.
  claim if (old self).address_of(id) == absent {
    @ring.plain() == (old @ring).plain().load(id)
      and @stats.bytes_loaded == old @stats.bytes_loaded + @ring.slots[id].size * word_bytes
  } else {
    identical(self, old self)
  }

  present = @address_of(id)
  if present != absent { return present }

  storage: ProofOnly<Storage> = proof_only(@storage.value)
  address = @ring.admit(id, (victim, sites, slots) => {
    invariant @ring.slots.size == old @ring.slots.size and every other, was in old @ring.slots {
      @ring.slots[other].size == was.size
        and (@ring.slots[other].address == was.address or @ring.slots[other].address == absent)
    }

    invariant @code.size == old @code.size and has_procedures(storage, @ring.slots, @code)
    invariant lists_are_right(storage, @ring.slots, @lists)
    invariant calls_are_right(storage, @ring.slots, @code, @lists, old @ring)
    invariant has_patches_of(old self, @ring.slots, @code)

    @stats.evictions += 1
    if sites != site_lists.empty {
      unpatch(edit @lists, sites, victim, slots, edit @code, storage)
    }
  })

  spec evicted = @code
  @copy_in(id, address)
  proof copy_is_fresh(storage, @code, id, address)
  proof others_are_kept(storage, @ring.slots, evicted, @code, id)
  address
}

// Handles a call that isn't patched, and returns the callee's address.
pub simd fn Loader.resolve_call(edit self, site: Site, callee: u32) -> u32 {
  proved require @is_sound() and is_call_to(@storage.value, site, callee)
  claim @is_sound() and @keeps_patches(old self)
  claim @place_of(site.caller) == absent
    or call_in(@ring.slots, @code, site) == (op_patched_call, result)
  claim @address_of(callee) == result and result != absent and @ring.keeps_pins(old @ring)

  @stats.indirect_calls += 1
  target = @fetch(callee)

  // The callee may have been loaded over its caller, and then there's no site left to patch.
  caller = @address_of(site.caller)
  if caller == absent { return target }
  spec unpatched = @code
  write_call(edit @code, Int(caller) + site.offset, op_patched_call, target)
  proof one_call_changes(@storage.value, @ring.slots, unpatched, @code, site, callee)

  // A caller that's sure to be evicted first takes its patches with it.
  if not @ring.outlasts(target, caller) {
    // This limit is no more than the program's words, so a u32 can number the lists' items.
    if @lists.is_full(2 * @storage.site_count + @ring.slots.size) { @remove_repeats() }
    @ring.set_note(callee, @lists.prepend(site, @ring.slots[callee].note, callee))
  }

  target
}

// Handles a return that was redirected, and returns the caller's new address.
pub simd fn Loader.resolve_return(edit self, caller: u32) -> u32 {
  proved require @is_sound()
  claim @is_sound() and @keeps_patches(old self)
  claim @address_of(caller) == result and result != absent and @ring.keeps_pins(old @ring)

  @stats.redirected_returns += 1
  @fetch(caller)
}

// Evicts all that isn't pinned yet, and then loads the new pins that `demands` has.
pub fn Loader.add_pins(edit self, demands: [Demand]) {
  spec earlier = ring.demands_in(old @ring.slots, old @ring.start)

  proved require @is_sound() and @ring.can_add_pins(demands)
  claim @is_sound()
    and @keeps_calls_between_pins(old self)
    and @ring.has_added_pins(old @ring, demands)

  @evict_unpinned()
  for id, demand in demands {
    invariant @is_sound() and @keeps_calls_between_pins(old self)
    invariant @ring.has_added_pins(old @ring, demands[..id] + earlier[id..])

    if not demand.is_pinned or @ring.is_pinned(id) { continue }
    proof ring.fewer_pins_fit(ring.with_pin(demands[..id] + earlier[id..], id), demands, @ring.end)
    @pin(u32(id))
  }
}

// The pins' calls into the ring are put back, and their calls to each other stay patched.
fn Loader.evict_unpinned(edit self) {
  proved require @is_sound()
  claim @is_sound() and @keeps_patches(old self)
  claim @ring.has_only_pins()
    and @ring.keeps_pins(old @ring)
    and @ring.demands() == (old @ring).demands()

  storage: ProofOnly<Storage> = proof_only(@storage.value)
  @ring.evict_unpinned((victim, sites, slots) => {
    invariant @code.size == old @code.size and has_procedures(storage, @ring.slots, @code)
    invariant lists_are_right(storage, @ring.slots, @lists)
    invariant pinned_calls_are_right(storage, @ring.slots, @code, @lists, old @ring.start)
    invariant has_patches_of(old self, @ring.slots, @code)

    @stats.evictions += 1
    unpatch(edit @lists, sites, victim, slots, edit @code, storage)
  })
}

fn Loader.pin(edit self, id: u32) {
  proved require @is_sound() and @ring.can_pin(id)
  claim @is_sound() and @keeps_patches(old self)
  claim @ring.has_only_pins() and @ring.has_pinned(old @ring, id)

  address = @ring.pin(id)
  @copy_in(id, address)
  proof copy_is_fresh(@storage.value, @code, id, address)
  proof others_are_kept(@storage.value, @ring.slots, old @code, @code, id)
}

// Evicts everything. No call has to be put back, since no caller is left.
pub fn Loader.remove_all_pins(edit self) {
  proved require @is_sound()
  claim @is_sound() and @has_evicted_all(old self)

  @stats.evictions += @ring.evict_all_and_unpin()
  @lists = SiteLists.new()
}

// This is the only place that reads code from storage.
inline fn Loader.copy_in(edit self, id: u32, address: u32) {
  proved require has_slots_for(@ring.slots, @storage.value)
  claim is_copied(@storage.value, @code, id, address)
  claim differ_within(old @code, @code, address, @ring.slots[id].size)

  from = Int(@storage.starts[id]) * word_bytes
  to = Int(address) * word_bytes
  size = Int(@ring.slots[id].size) * word_bytes
  copy_bytes(@storage.code[from..from + size], edit @code[to..to + size])
  @owners[address] = id
  @stats.loads += 1
  @stats.bytes_loaded += size
}

// Most procedures that are loaded are small, and for those two moves of a fixed size beat a call.
inline fn copy_bytes(from: [u8], edit to: [u8]) {
  require from.size == to.size
  claim to == from

  size = from.size
  if 32 <= size <= 64 {
    to[..32].copy_from(from[..32])
    to[size - 32..].copy_from(from[size - 32..])
  } else {
    to.copy_from(from)
  }
}

inline fn write_call(edit code: [u8], address: Int, opcode: u8, operand: u32) {
  claim layout.call_at(code, address) == (opcode, operand) and is_rewritten(old code, code, address)

  edit call = code[address * word_bytes..(address + 2) * word_bytes]
  call[0] = opcode
  call.store_le32(word_bytes, operand)
}

// Puts back the calls to a procedure that's being evicted. A site's caller may have been evicted or
// moved since it was patched. So this writes where the caller is now, and never to a remembered
// address.
fn unpatch(
  edit lists: SiteLists,
  sites: u32,
  callee: u32,
  slots: [Slot],
  edit code: [u8],
  storage: ProofOnly<Storage>,
) {
  // This isn't a `proved require`, since `Ring.admit` would have to prove that for any closure.
  spec was_right = fits(storage, slots, old code)
    and has_procedures(storage, slots, old code)
    and (old lists).begins_at(callee, sites)
    and every site: Site {
      not (old lists).holds(callee, site) or is_call_to(storage, site, callee)
    }

  claim if was_right {
    has_procedures(storage, slots, code)
      and lists.begins_at(callee, site_lists.empty)
      and lists.keeps_others(old lists, callee)
      and is_unpatched(storage, slots, old code, code, callee, old lists, lists)
  }

  var rest = sites
  while rest != site_lists.empty {
    invariant if was_right {
      has_procedures(storage, slots, code)
        and lists.begins_at(callee, rest)
        and lists.keeps_others(old lists, callee)
        and is_unpatched(storage, slots, old code, code, callee, old lists, lists)
        and every site: Site {
          not lists.holds(callee, site) or (old lists).holds(callee, site)
        }
    }

    site = lists.pop(edit rest, callee)
    caller = slots[site.caller].address
    if caller != absent {
      spec patched = code
      write_call(edit code, Int(caller) + site.offset, op_call, callee)
      proof if was_right {
        one_call_changes(storage, slots, patched, code, site, callee)
      }
    }
  }
}

// A list only keeps growing if the head keeps skipping its procedure, while its callers come and
// go. This is called seldom enough to cost little for each site that's added.
fn Loader.remove_repeats(edit self) {
  proved require lists_are_right(@storage.value, @ring.slots, @lists)
  claim lists_are_right(@storage.value, @ring.slots, @lists)
    and @has_same_places_and_sites(old self)

  for id in 0..u32(@ring.slots.size) {
    @ring.set_note(id, @lists.without_repeats(@ring.slots[id].note, id))
  }
}

// The claims above are written in terms of these definitions, which are never built.

// Every loaded procedure is intact, and no call leads to space that has been reused.
pub spec fn Loader.is_sound(self) -> Bool {
  opaque
  @has_tables()
    and (every id, slot in @ring.slots {
      slot.address == absent or @owners.get(slot.address) == u32(id)
    })
    and has_procedures(@storage.value, @ring.slots, @code)
    and lists_are_right(@storage.value, @ring.slots, @lists)
    and calls_are_right(@storage.value, @ring.slots, @code, @lists, @ring)
}

spec fn Loader.has_tables(self) -> Bool {
  @code.size == Int(@ring.end) * word_bytes + read_ahead
    and has_slots_for(@ring.slots, @storage.value)
}

spec fn has_procedures(storage: Storage, slots: [Slot], code: [u8]) -> Bool {
  every id, slot in slots {
    slot.address == absent or is_intact(storage, code, id, slot.address)
  }
}

// Whether `code` has every line of a procedure, at this address.
spec fn is_intact(storage: Storage, code: [u8], id: Int, address: Int) -> Bool {
  opaque
  body = storage.body(id)
  every line in 0..body.size {
    not is_instruction(body, line) or layout.has_line(code, address, body, line)
  }
}

// Each procedure's note is its list, and each site on that is a call to it.
spec fn lists_are_right(storage: Storage, slots: [Slot], lists: SiteLists) -> Bool {
  every id, slot in slots {
    lists.begins_at(id, slot.note)
      and every site: Site { not lists.holds(id, site) or is_call_to(storage, site, id) }
  }
}

// Each loaded call has its callee's id, or else is patched with the address that its callee has
// now. It's then listed to be put back, unless it's sure to be evicted first.
spec fn calls_are_right(
  storage: Storage,
  slots: [Slot],
  code: [u8],
  lists: SiteLists,
  ring: Ring,
) -> Bool {
  every site: Site {
    every callee: u32 {
      if is_call_to(storage, site, callee) and address_in(slots, site.caller) != absent {
        (caller, target) = (address_in(slots, site.caller), address_in(slots, callee))
        call_in(slots, code, site) == (op_call, callee)
          or (call_in(slots, code, site) == (op_patched_call, target)
            and target != absent
            and (ring.outlasts(target, caller) or lists.holds(callee, site)))
      }
    }
  }
}

// A call that was patched still is, if both its ends are still loaded.
spec fn Loader.keeps_patches(self, before: Loader) -> Bool {
  opaque
  has_patches_of(before, @ring.slots, @code)
}

spec fn has_patches_of(before: Loader, slots: [Slot], code: [u8]) -> Bool {
  every site: Site {
    every callee: u32 {
      was = call_in(before.ring.slots, before.code, site)
      if is_call_to(before.storage.value, site, callee)
          and before.place_of(site.caller) != absent
          and was == (op_patched_call, before.place_of(callee))
          and address_in(slots, site.caller) != absent
          and address_in(slots, callee) != absent {
        call_in(slots, code, site) == was
      }
    }
  }
}

// A call that was patched still is, if both its ends were pinned.
pub spec fn Loader.keeps_calls_between_pins(self, before: Loader) -> Bool {
  every site: Site {
    every callee: u32 {
      was = call_in(before.ring.slots, before.code, site)
      if is_call_to(before.storage.value, site, callee)
          and before.place_of(site.caller) < before.ring.start
          and before.place_of(callee) < before.ring.start
          and was == (op_patched_call, before.place_of(callee)) {
        call_in(@ring.slots, @code, site) == was
      }
    }
  }
}

// Whether the area is empty and has no pins, and all that's been counted is those evictions.
pub spec fn Loader.has_evicted_all(self, before: Loader) -> Bool {
  @ring.has_evicted_all(before.ring)
    and @stats.evictions == before.stats.evictions + before.ring.resident_count()
    and @stats == Stats { ..before.stats, evictions: @stats.evictions }
}

// Whether a site is where its procedure really has a call to this callee.
pub spec fn is_call_to(storage: Storage, site: Site, callee: Int) -> Bool {
  opaque
  body = storage.body(site.caller)
  any line in 0..body.size {
    offset_of(body, line) == site.offset
      and storage.callee_at(site.caller, line) is some(id)
      and id == callee
  }
}

// This is `address_of`, for any id.
pub spec fn Loader.place_of(self, id: Int) -> u32 { address_in(@ring.slots, id) }

spec fn address_in(slots: [Slot], id: Int) -> u32 { slots.get(id)?.address else absent }

spec fn call_in(slots: [Slot], code: [u8], site: Site) -> (u8, u32)? {
  layout.call_at(code, address_in(slots, site.caller) + site.offset)
}
