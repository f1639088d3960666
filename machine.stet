// Joins the processor to the loader.
import ./bytecode { word_bytes }
import ./loader { Loader, Stats }
import ./processor { Devices, FaultReason, Processor }
import ./program { Program, Storage }
import ./ring { Demand, Ring, Slot }

// Why a machine can't be made. Each number is the smallest area, in bytes, that would have done.
pub type Refusal = unknown_pin(Text) | area_too_small(Int) | pins_leave_too_little(Int)

Refusal is Shown {
  fn text(self) -> Text {
    match self {
      :unknown_pin(name) => "there's no procedure named {name} to pin"
      :area_too_small(needed) => "the program needs a code area of at least {needed} bytes"
      :pins_leave_too_little(needed) => "these pins need a code area of at least {needed} bytes"
    }
  }
}

// Why a run gave no result, and in which procedure.
pub type RunError = unknown_procedure(Text) | fault(FaultReason, Text)

RunError is Shown {
  fn text(self) -> Text {
    match self {
      :unknown_procedure(name) => "there's no procedure named {name} to run"
      :fault(reason, procedure) => "{reason.description}, in {procedure}"
    }
  }
}

// What stops a run that gets away. A step is one instruction, and by default they aren't limited.
pub data Limits { max_depth: Size = 100_000, max_steps: Size? = none }

pub type Machine {
  loader: Loader,
  pub readonly steps: Int = 0,  // The instructions that all its runs have taken.
}
  claim @loader.is_sound()

// Makes a machine with a code area of this size, and loads the procedures that are named in `pins`.
pub fn Machine.new(program: Program, area_bytes: Size, pins: [Text] = []) -> Machine fails Refusal {
  spec wanted = demands_with(program.storage.value, pins)
  spec are_known = every name in pins { program.storage.ids.has(name) }

  claim succeeds == (are_known and ring.leaves_room(wanted, area_bytes / word_bytes))
  claim if succeeds { ring.starts_as(result.slots(), wanted) }
  claim if succeeds { result.loader.ring.end * word_bytes <= area_bytes }

  storage = program.storage
  unpinned = demands_of(storage.value)
  var demands = copy unpinned
  for at, name in pins {
    invariant demands == demands_with(storage.value, pins[..at])

    id = storage.ids.get(name) else fail Refusal.unknown_pin(name)
    demands[id].is_pinned = true
  }

  // Nothing is evicted from an area that holds the whole program, so any more would go unused.
  capacity = min(area_bytes, program.bytes()) / word_bytes
  proof ring.everything_fits(wanted)
  layout = Ring.new(demands, capacity) else {
    needed = ring.room_needed(demands) * word_bytes
    if ring.room_needed(unpinned) > capacity { fail Refusal.area_too_small(needed) }
    fail Refusal.pins_leave_too_little(needed)
  }

  Machine { loader: Loader.new(storage, layout) }
}

// What a program asks of the code area when nothing is pinned.
pub fn demands_of(storage: Storage) -> List<Demand> {
  storage.procedures.map(procedure => Demand { size: procedure.words.size, is_pinned: false })
}

// Calls a procedure, and returns its result. The registers after the arguments start at zero.
//
// What a run did to the devices stays done if it faults, and the machine can still be used. Code
// stays loaded from one run to the next.
pub fn Machine.run(
  edit self,
  name: Str,
  arguments: [Int],
  edit devices: Devices,
  limits: Limits = Limits {},
) -> Int fails RunError {
  claim ring.keeps_pins((old self).slots(), @slots())

  @run_observed(name, arguments, edit devices, limits, _ => {})
}

// How control came into a procedure, with the procedure's number.
pub type Entry = begin(u32) | call(u32) | return_to(u32)

// Like `run`, and tells `on_entry` of each procedure that control comes into.
internal fn Machine.run_observed(
  edit self,
  name: Str,
  arguments: [Int],
  edit devices: Devices,
  limits: Limits,
  on_entry: fn(Entry),
) -> Int fails RunError {
  claim ring.keeps_pins((old self).slots(), @slots())

  entry = @loader.storage.ids.get(name) else fail RunError.unknown_procedure(name)
  max_steps: Int = limits.max_steps else Int.max_value()
  var processor = Processor.new(arguments, limits.max_depth, max_steps)
  var address = @loader.fetch(entry)
  on_entry(:begin(u32(entry)))

  earlier_steps = @steps
  loop {
    // So the processor never sees a stale address.
    invariant @loader.is_sound()
    invariant ring.keeps_pins((old self).slots(), @loader.ring.slots)

    stop = processor.resume(address, @loader.code, @loader.links, edit devices, transfer => {
      on_entry(match transfer {
        :call(site) => :call(u32(@loader.storage.sites[site].callee))
        :return_from(site) => :return_to(u32(@loader.storage.sites[site].caller))
      })
    })

    @steps = earlier_steps + (max_steps - processor.steps_left)
    match stop {
      :needs_callee(site) => address = @loader.resolve_call(site)
      :needs_caller(site) => address = @loader.resolve_return(site)
      :finished(value) => return value
      :faulted(reason) => {
        storage = @loader.storage
        running = processor.current_call().map(site => storage.sites[site].callee) else entry
        fail RunError.fault(reason, storage.procedures[running].name)
      }
    }
  }
}

pub fn Machine.stats(self) -> Stats { @loader.stats }

// A procedure that's in the code area. Its offset there and its size are in bytes.
pub data Resident { name: Text, offset: Int, size: Int, is_pinned: Bool }

// What's in the code area now, in order of address.
pub fn Machine.residents(self) -> List<Resident> {
  var residents = List<Resident>()
  for id, slot in @loader.ring.slots {
    address = slot.address else continue
    residents.push(Resident {
      name: @loader.storage.procedures[id].name,
      offset: address * word_bytes,
      size: slot.size * word_bytes,
      is_pinned: slot.is_pinned,
    })
  }

  residents.sort_by(resident => resident.offset)
  residents
}

spec fn Machine.slots(self) -> [Slot] { @loader.ring.slots }

// What a program asks of the code area when the procedures with these names are pinned.
spec fn demands_with(storage: Storage, pins: [Text]) -> [Demand] {
  range_list(0, storage.procedures.size).map(id => Demand {
    size: storage.procedures[id].words.size,
    is_pinned: pins.any(name => storage.ids.get(name) == id),
  })
}
