// Numbers a machine's runs, and keeps those that are waiting for a key.
import ./meaning { Checkpoint }
import ./processor { SavedRun }
import ./program { Storage }

pub type WaitingRuns { runs: Map<Int, SavedRun> = Map(), pub readonly latest_number: Int = 0 }
  claim every number, _ in @runs { number <= @latest_number }

pub fn WaitingRuns.new() -> WaitingRuns { WaitingRuns {} }

pub fn WaitingRuns.new_number(edit self) -> Int {
  @latest_number += 1
  @latest_number
}

pub fn WaitingRuns.add(edit self, number: Int, take run: SavedRun) {
  proved require number <= @latest_number

  @runs[number] = run
}

pub fn WaitingRuns.remove(edit self, number: Int) -> SavedRun? { @runs.swap_remove(number) }

// How far the run with this number has got, or none if it isn't waiting.
pub spec fn WaitingRuns.checkpoint(self, number: Int) -> Checkpoint? {
  if @runs.get(number) is some(run) { run.meant } else { none }
}

pub spec fn WaitingRuns.are_right_for(self, storage: Storage) -> Bool {
  every _, run in @runs { run.is_right_for(storage) }
}
