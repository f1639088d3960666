// Adds a machine's pins and takes them off, and says which areas and pins are refused.
part of machine

// Why a machine can't be made, or given more pins. `area_too_small` has the smallest area, in
// bytes, that accepts the program with no pins, and `pins_leave_too_little` has the smallest that
// accepts it with these and any earlier ones.
pub type Refusal = unknown_pin(Text) | area_too_small(Int) | pins_leave_too_little(Int)

Refusal is Shown {
  fn text(self) -> Text {
    match self {
      :unknown_pin(name) => "there's no procedure named {name} to pin"
      :area_too_small(needed) => "the program needs a code area of at least {needed} bytes"
      :pins_leave_too_little(needed) => "these pins need a code area of at least {needed} bytes"
    }
  }
}

// Pins these procedures too. If any of them is a new pin, all that wasn't pinned is evicted, and
// the new pins are loaded after the earlier ones. Waiting runs can still go on.
pub fn Machine.add_pins(edit self, names: [Text]) fails Refusal {
  spec all_pins = (old self).pins() + names
  spec has_new_pin = any name in names { not (old self).is_pinned(name) }

  // It's refused just as a new machine would be with all these pins, and then changes nothing.
  claim succeeds == accepts(@storage(), (old self).area_bytes(), all_pins)
  claim if fails refusal {
    is_refusal_for(refusal, @storage(), @area_bytes(), all_pins) and identical(self, old self)
  }

  claim if succeeds {
    every name: Text {
      @is_pinned(name) == ((old self).is_pinned(name) or names.has(name))
    }
  }

  claim if not has_new_pin { succeeds and identical(self, old self) }
  claim if succeeds and has_new_pin {
    @processor.loader.ring.has_added_pins(
      (old self).processor.loader.ring,
      demands_with(@storage(), all_pins),
    )
  }

  claim @processor.loader.keeps_calls_between_pins((old self).processor.loader)
  claim identical(@storage(), (old self).storage())
  claim @has_same_runs(old self) and @steps == old @steps

  proof pins_are_as_named(self, names)
  if names.all(name => @storage().id_of(name) is some(id) and @ring().is_pinned(id)) { return }

  demands = with_named_pins(@ring().demands(), @storage(), names)
  needed = ring.room_needed(demands)
  if needed > @ring().end { fail Refusal.pins_leave_too_little(needed * word_bytes) }
  @processor.add_pins(demands)
  proof named_pins_are_pinned(self, all_pins)  // Without this, the proof takes about a minute.
}

// Takes all the pins off, and evicts everything, even if there were none. The code area is then as
// a new machine's is, and waiting runs can still go on.
pub fn Machine.remove_all_pins(edit self) {
  claim every name: Text { not @is_pinned(name) }
  claim @processor.loader.has_evicted_all((old self).processor.loader)
  claim identical(@storage(), (old self).storage())
  claim @has_same_runs(old self) and @steps == old @steps

  @processor.remove_all_pins()
}

fn with_named_pins(earlier: [Demand], storage: Storage, names: [Text]) -> List<Demand>
    fails Refusal {
  claim succeeds == every name in names { storage.names.has(name) }
  claim if succeeds { result == with_more_pins(earlier, storage, names) }
  claim if fails refusal {
    refusal is :unknown_pin(name) and name == first_unknown(storage, names)
  }

  var demands = copy earlier
  for name in names {
    id = storage.id_of(name) else fail Refusal.unknown_pin(name)
    demands[id].is_pinned = true
  }

  demands
}

// What a program asks of the code area when nothing is pinned.
pub fn demands_of(storage: Storage) -> List<Demand> {
  List.filled_by(storage.names.size, id => Demand { size: storage.size_of(id), is_pinned: false })
}

// Whether the pins name procedures, fit in the area, and leave room for each of the others.
pub spec fn accepts(storage: Storage, area_bytes: Int, pins: [Text]) -> Bool {
  (every name in pins { storage.names.has(name) })
    and ring.leaves_room(demands_with(storage, pins), area_bytes / word_bytes)
}

// How much of an area a machine uses: all its whole words, unless that's more than the program.
pub spec fn area_used(storage: Storage, area_bytes: Int) -> Int {
  min(area_bytes / word_bytes, demands_with(storage, []).sum(demand => Int(demand.size)))
    * word_bytes
}

// Whether a refusal gives the first reason that applies, and the right number for it.
pub spec fn is_refusal_for(
  refusal: Refusal,
  storage: Storage,
  area_bytes: Int,
  pins: [Text],
) -> Bool {
  match refusal {
    :unknown_pin(name) => name == first_unknown(storage, pins)
    :area_too_small(needed) => {
      (every name in pins { storage.names.has(name) })
        and not accepts(storage, area_bytes, [])
        and is_smallest_area(storage, needed, [])
    }
    :pins_leave_too_little(needed) => {
      accepts(storage, area_bytes, []) and is_smallest_area(storage, needed, pins)
    }
  }
}

spec fn is_smallest_area(storage: Storage, area_bytes: Int, pins: [Text]) -> Bool {
  accepts(storage, area_bytes, pins) and not accepts(storage, area_bytes - 1, pins)
}

// What a program asks of the code area when the procedures with these names are pinned.
pub spec fn demands_with(storage: Storage, pins: [Text]) -> [Demand] {
  range_list(0, storage.names.size).map(id => Demand {
    size: storage.size_of(id),
    is_pinned: pins.any(name => storage.names.position(name) == id),
  })
}

spec fn with_more_pins(earlier: [Demand], storage: Storage, names: [Text]) -> [Demand] {
  range_list(0, earlier.size).map(id => Demand {
    size: earlier[id].size,
    is_pinned: earlier[id].is_pinned or names.any(name => storage.names.position(name) == id),
  })
}

pub spec fn first_unknown(storage: Storage, names: [Text]) -> Text? {
  names.get(try names.find_where(name => not storage.names.has(name)))
}

// Whether there's a procedure with this name in the pins' part of the code area.
pub spec fn Machine.is_pinned(self, name: Str) -> Bool {
  @storage().names.position(name) is some(id)
    and @processor.loader.place_of(id) < @processor.loader.ring.start
}

pub spec fn Machine.pins(self) -> [Text] {
  claim every name: Text { result.has(name) == @is_pinned(name) }

  @storage().names.keys().filter(name => @is_pinned(name))
}

// How much of its area the machine uses.
pub spec fn Machine.area_bytes(self) -> Int { @processor.loader.ring.end * word_bytes }

// The ring knows a machine's pins by their places, and the claims know them by their names.
proof fn pins_are_as_named(machine: Machine, names: [Text]) {
  (storage, its_ring) = (machine.storage(), machine.processor.loader.ring)
  earlier = ring.demands_in(its_ring.slots, its_ring.start)

  claim with_more_pins(earlier, storage, names) == demands_with(storage, machine.pins() + names)
  claim ring.leaves_room(earlier, its_ring.end) and accepts(storage, machine.area_bytes(), [])

  prove earlier.size == storage.names.size
  prove every id, demand in earlier { demand.size == storage.size_of(id) }
  prove every id, demand in earlier {
    demand.is_pinned == machine.pins().has(storage.names.keys()[id])
  }

  prove earlier == demands_with(storage, machine.pins())
  ring.pins_leave_room(its_ring)
  ring.fewer_pins_fit(demands_with(storage, []), earlier, its_ring.end)
}

proof fn named_pins_are_pinned(machine: Machine, pins: [Text]) {
  its_ring = machine.processor.loader.ring

  require every name in pins { machine.storage().names.has(name) }
  require ring.demands_in(its_ring.slots, its_ring.start) == demands_with(machine.storage(), pins)

  claim every name: Text { machine.is_pinned(name) == pins.has(name) }
}
