// The machine that a host uses. It has a processor, which owns the loader and so the code area, and
// it keeps the runs that are waiting for a key.
//
// This file makes a machine, and says what it has loaded. Its pins and its runs each have a part.
part machine_pins, machine_runs

import ./bytecode { word_bytes }
import ./loader { Loader, Stats }
import ./meaning { Checkpoint, Run, State }
import ./processor { Devices, Entry, FaultReason, Processor, SavedRun }
import ./program { Program, Storage }
import ./ring { Demand, Ring, absent }
import ./waiting_runs { WaitingRuns }

pub type Machine {
  processor: Processor,
  waiting: WaitingRuns = WaitingRuns.new(),
  latest_entry: u32? = none,
  pub readonly steps: Int = 0,  // The instructions that all its runs have taken.
}
  claim @processor.is_idle()
  claim @waiting.are_right_for(@processor.loader.storage.value)
  // A new run takes the next number, so with this none is given twice.
  claim every method { @latest_number() >= (old self).latest_number() }

// Makes a machine with a code area of this size, and loads the procedures that are named in `pins`.
pub fn Machine.new(program: Program, area_bytes: Size, pins: [Text] = []) -> Machine fails Refusal {
  spec wanted = demands_with(program.storage.value, pins)

  claim succeeds == accepts(program.storage.value, area_bytes, pins)
  claim if fails refusal {
    is_refusal_for(refusal, program.storage.value, area_bytes, pins)
  }

  claim if succeeds { result.processor.loader.ring.starts_as(wanted) }
  claim if succeeds and pins.is_empty() { result.processor.loader.ring.is_empty_and_unpinned() }
  claim if succeeds { result.processor.loader.ring.end * word_bytes <= area_bytes }

  claim if succeeds {
    every name: Text { result.is_pinned(name) == pins.has(name) }
  }

  // It uses all of the area, unless that's more than the whole program.
  claim if succeeds {
    result.processor.loader.ring.end
      >= min(area_bytes / word_bytes, wanted.sum(demand => Int(demand.size)))
  }

  claim if succeeds {
    result.area_bytes() == area_used(program.storage.value, area_bytes)
  }

  claim if succeeds {
    identical(result.storage(), program.storage.value) and result.steps == 0
  }

  claim if succeeds {
    result.latest_number() == 0 and every number: Int { result.checkpoint(number) is none }
  }

  storage = program.storage
  unpinned = demands_of(storage.value)
  demands = with_named_pins(unpinned, storage.value, pins)
  prove demands == wanted

  // Nothing is evicted from an area that holds the whole program, so any more would go unused.
  capacity = min(area_bytes / word_bytes, demands.sum(demand => Int(demand.size)))
  proof ring.everything_fits(wanted)  // So that limit never causes a refusal.
  new_ring = Ring.new(demands, capacity) else {
    prove unpinned == demands_with(storage.value, [])
    without_pins = ring.room_needed(unpinned)
    if without_pins > capacity { fail Refusal.area_too_small(without_pins * word_bytes) }
    prove ring.leaves_room(unpinned, area_bytes / word_bytes)
    prove accepts(storage.value, area_bytes, [])
    fail Refusal.pins_leave_too_little(ring.room_needed(demands) * word_bytes)
  }

  Machine { processor: Processor.new(Loader.new(storage, new_ring)) }
}

internal fn Machine.storage(self) -> read Storage { @processor.loader.storage.value }

internal fn Machine.ring(self) -> read Ring { @processor.loader.ring }

pub fn Machine.stats(self) -> Stats { @processor.loader.stats }

// A procedure that's in the code area. Its offset there and its size are in bytes.
pub data Resident { name: Text, offset: Int, size: Int, is_pinned: Bool }

// What's in the code area now, in order of address.
pub fn Machine.residents(self) -> List<Resident> {
  var residents = List<Resident>()
  for id, slot in @ring().slots {
    if slot.address == absent { continue }
    residents.push(Resident {
      name: @storage().name_of(id),
      offset: Int(slot.address) * word_bytes,
      size: Int(slot.size) * word_bytes,
      is_pinned: @ring().is_pinned(id),
    })
  }

  residents.sort_by(resident => resident.offset)
  residents
}
