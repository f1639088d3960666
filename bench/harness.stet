// Times the benches' work, and reads their arguments.

pub fn time_of<E>(work: fn() fails E) -> Duration fails E {
  start = Clock.monotonic()
  work()
  Clock.monotonic() - start
}

// Returns the work's result, and writes its time to standard error.
pub fn log_time<T, E>(title: Str, work: fn() -> T fails E) -> T fails E {
  start = Clock.monotonic()
  value = work()
  Log.line("{title}: {Clock.monotonic() - start}")
  value
}

// The command's argument at this position, or `usual` if it has none there.
pub fn number_argument(at: Size, usual: Int) -> Int {
  arguments = Env.args()
  given = arguments.get(at) else return usual
  given.to_int() else panic("an argument has to be a number")
}
