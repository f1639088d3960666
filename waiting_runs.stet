// Numbers a machine's runs, and keeps those that are waiting for a key.
import ./meaning { Checkpoint }
import ./processor { SavedRun }
import ./program { Storage }

// A table that has only held this many runs isn't worth shrinking.
const max_kept_runs = 64

pub type WaitingRuns {
  runs: Map<Int, SavedRun> = Map(),
  peak_size: Size = 0,  // The most runs that it has had, since it last shrank.
  pub readonly latest_number: Int = 0,
}
  claim every number, _ in @runs { number <= @latest_number }
  claim every _, run in @runs { run.is_compact() }

pub fn WaitingRuns.new() -> WaitingRuns { WaitingRuns {} }

pub fn WaitingRuns.new_number(edit self) -> Int {
  @latest_number += 1
  @latest_number
}

pub fn WaitingRuns.add(edit self, number: Int, take run: SavedRun) {
  proved require number <= @latest_number and run.is_compact()

  @runs[number] = run
  @peak_size = max(@peak_size, @runs.size)
}

// The room that ended runs took is given back, seldom enough to cost little for each of them.
pub fn WaitingRuns.remove(edit self, number: Int) -> SavedRun? {
  run = try @runs.swap_remove(number)
  if @peak_size > max(4 * @runs.size, max_kept_runs) {
    @runs.shrink_to_fit()
    @peak_size = @runs.size
  }

  run
}

// How far the run with this number has got, or none if it isn't waiting.
pub spec fn WaitingRuns.checkpoint(self, number: Int) -> Checkpoint? {
  if @runs.get(number) is some(run) { run.meant } else { none }
}

pub spec fn WaitingRuns.are_right_for(self, storage: Storage) -> Bool {
  every _, run in @runs { run.is_right_for(storage) }
}
