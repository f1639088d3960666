// Why loading one procedure, or rewriting one call, leaves the rest of the area as it was.
part of loader

// Whether each loaded procedure has a part of `code` to itself.
spec fn fits(storage: Storage, slots: [Slot], code: [u8]) -> Bool {
  ring.are_apart(slots) and slots.size == storage.names.size and every id, slot in slots {
    slot.size == storage.size_of(id)
      and (slot.address == absent or (slot.address + slot.size) * word_bytes <= code.size)
  }
}

spec fn is_copied(storage: Storage, code: [u8], id: Int, address: Int) -> Bool {
  0 <= id < storage.names.size
    and layout.have_same_words(storage.code, storage.starts[id], code, address, storage.size_of(id))
}

// Whether nothing has changed but these words.
spec fn differ_within(before: [u8], after: [u8], address: Int, words: Int) -> Bool {
  after.size == before.size and every at in 0..after.size {
    address * word_bytes <= at < (address + words) * word_bytes or after[at] == before[at]
  }
}

// Whether nothing has changed but the opcode and the second word of a call here.
spec fn is_rewritten(before: [u8], after: [u8], address: Int) -> Bool {
  start = address * word_bytes
  after.size == before.size and every at in 0..after.size {
    at == start or start + word_bytes <= at < start + 2 * word_bytes or after[at] == before[at]
  }
}

// Whether just those calls have been put back that have been taken off a procedure's list.
spec fn is_unpatched(
  storage: Storage,
  slots: [Slot],
  before: [u8],
  after: [u8],
  evicted: u32,
  listed: SiteLists,
  left: SiteLists,
) -> Bool {
  every site: Site {
    every callee: u32 {
      if is_call_to(storage, site, callee) and address_in(slots, site.caller) != absent {
        if callee == evicted and listed.holds(evicted, site) {
          left.holds(evicted, site) or call_in(slots, after, site) == (op_call, callee)
        } else {
          call_in(slots, after, site) == call_in(slots, before, site)
        }
      }
    }
  }
}

// This is `calls_are_right`, for just the callers that are pinned. While the others are being
// evicted, they may outlast their callees.
spec fn pinned_calls_are_right(
  storage: Storage,
  slots: [Slot],
  code: [u8],
  lists: SiteLists,
  ring_start: Int,
) -> Bool {
  every site: Site {
    every callee: u32 {
      if is_call_to(storage, site, callee) and address_in(slots, site.caller) < ring_start {
        target = address_in(slots, callee)
        call_in(slots, code, site) == (op_call, callee)
          or (call_in(slots, code, site) == (op_patched_call, target)
            and target != absent
            and (target < ring_start or lists.holds(callee, site)))
      }
    }
  }
}

// Whether a procedure is at this address, with none of its calls patched.
spec fn is_fresh(storage: Storage, code: [u8], id: Int, address: Int) -> Bool {
  is_intact(storage, code, id, address) and every site: Site {
    every callee: u32 {
      if is_call_to(storage, site, callee) and site.caller == id {
        layout.call_at(code, address + site.offset) == (op_call, callee)
      }
    }
  }
}

// Whether a change has left a procedure alone.
spec fn is_kept(storage: Storage, before: [u8], after: [u8], id: Int, address: Int) -> Bool {
  (not is_intact(storage, before, id, address) or is_intact(storage, after, id, address))
    and every site: Site {
      every callee: u32 {
        at = address + site.offset
        if is_call_to(storage, site, callee) and site.caller == id {
          layout.call_at(after, at) == layout.call_at(before, at)
        }
      }
    }
}

proof fn copy_is_fresh(storage: Storage, code: [u8], id: Int, address: Int) {
  require is_copied(storage, code, id, address)
  claim is_fresh(storage, code, id, address)

  body = storage.body(id)
  layout.body_moves(storage.code, storage.starts[id], code, address, body)
}

proof fn pins_are_loaded(storage: Storage, slots: [Slot], code: [u8]) {
  require every id, slot in slots {
    slot.address == absent or is_copied(storage, code, id, slot.address)
  }

  claim every id, slot in slots {
    if slot.address != absent { is_fresh(storage, code, id, slot.address) }
  } by {
    copy_is_fresh(storage, code, id, slot.address)
  }
}

proof fn others_are_kept(storage: Storage, slots: [Slot], before: [u8], after: [u8], id: u32) {
  require fits(storage, slots, before), address_in(slots, id) != absent
  require differ_within(before, after, slots[id].address, slots[id].size)
  claim every other, slot in slots {
    if other != id and slot.address != absent {
      is_kept(storage, before, after, other, slot.address)
    }
  } by {
    layout.body_moves(before, slot.address, after, slot.address, storage.body(other))
    layout.lines_are_apart(storage.body(other))
  }
}

proof fn one_call_changes(
  storage: Storage,
  slots: [Slot],
  before: [u8],
  after: [u8],
  changed: Site,
  target: u32,
) {
  address = address_in(slots, changed.caller)

  require fits(storage, slots, before), has_procedures(storage, slots, before)
  require is_call_to(storage, changed, target), address != absent
  require is_rewritten(before, after, address + changed.offset)

  claim has_procedures(storage, slots, after)
  claim every site: Site {
    every callee: u32 {
      if is_call_to(storage, site, callee) and address_in(slots, site.caller) != absent {
        if site == changed {
          callee == target
        } else {
          call_in(slots, after, site) == call_in(slots, before, site)
        }
      }
    }
  }

  body = storage.body(changed.caller)
  program.body_is_stored(storage, changed.caller)
  layout.lines_are_apart(body)
  others_are_kept(storage, slots, before, after, changed.caller)
  prove every line in 0..body.size {
    if is_instruction(body, line) { layout.has_line(after, address, body, line) }
  } by {
    if offset_of(body, line) != changed.offset {
      layout.line_moves(before, address, after, address, body, line)
    }
  }
}

spec fn Loader.has_same_places_and_sites(self, before: Loader) -> Bool {
  @ring.has_same_places(before.ring) and every id: u32 {
    every site: Site { @lists.holds(id, site) == before.lists.holds(id, site) }
  }
}

// What a sound loader promises the interpreter about one line.
pub proof fn line_is_loaded(loader: Loader, id: u32, line: Int) {
  (storage, address) = (loader.storage.value, loader.place_of(id))
  body = storage.body(id)

  require loader.is_sound(), address != absent, is_instruction(body, line)

  claim id < storage.names.size and layout.has_line(loader.code, address, body, line)
  claim layout.place_of(address, body, line) < loader.code.size - read_ahead
  claim if body[line] is :call(_, _) {
    storage.callee_at(id, line) is some(callee)
      and offset_of(body, line) < absent
      and is_call_to(storage, Site { caller: id, offset: u32(offset_of(body, line)) }, callee)
      and layout.call_at(loader.code, address + offset_of(body, line)) is some(call)
      and (call == (op_call, callee)
        or (call == (op_patched_call, loader.place_of(callee)) and call.1 != absent))
  }

  program.line_is_stored(storage, id, line)
}

// And about one procedure. If it's absent, its address is past the end of the area.
pub proof fn address_is_right(loader: Loader, id: u32) {
  address = loader.place_of(id)

  require loader.is_sound()

  claim if address == absent {
    address * word_bytes >= loader.code.size - read_ahead
  } else {
    loader.owners.get(address) == id
  }
}
