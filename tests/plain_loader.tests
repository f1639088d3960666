// A slow, plain model of the ring and its patched calls.
import ringvm { Program, Refusal, Resident, Stats }
import ./plain { Transfer }
import ./samples { smallest_area }

// Works out what the loader should have done, and what it should have left in the ring, by
// searching all that's loaded at every transfer.
pub fn plain_loader(
  program: Program,
  area_bytes: Size,
  pins: [Text],
  transfers: [Transfer],
) -> (Stats, List<Resident>) {
  var loader = PlainLoader.new(program, area_bytes, pins)
  for transfer in transfers { loader.follow(transfer) }
  (loader.stats, loader.residents.filter(resident => not resident.is_pinned))
}

pub data PlainLoader {
  program: Program,
  area_bytes: Size,
  ring_start: Int = 0,
  head: Int = 0,
  residents: List<Resident> = [],  // These are in order of address.
  direct_calls: List<Transfer> = [],
  stats: Stats = Stats {},
}

pub fn PlainLoader.new(program: Program, area_bytes: Size, pins: [Text]) -> PlainLoader {
  var loader = PlainLoader { program, area_bytes }
  loader.add_pins(pins)
  loader
}

pub fn PlainLoader.add_pins(edit self, names: [Text]) fails Refusal {
  for name in names {
    if not @program.names().has(name) { fail Refusal.unknown_pin(name) }
  }

  earlier = @residents.filter(resident => resident.is_pinned).map(resident => resident.name)
  needed = smallest_area(@program, earlier + names)
  if needed > @area_bytes { fail Refusal.pins_leave_too_little(needed) }

  new_pins = @program.names().filter(name => names.has(name) and not earlier.has(name))
  if new_pins.is_empty() { return }
  @evict_between(@ring_start, @area_bytes)
  @head = @ring_start
  for name in new_pins { @load(name, is_pinned: true) }
  @ring_start = @head
}

pub fn PlainLoader.remove_all_pins(edit self) {
  @evict_between(0, @area_bytes)
  (@ring_start, @head) = (0, 0)
}

pub fn PlainLoader.follow(edit self, transfer: Transfer) {
  name = match transfer {
    :begin(to) | :call(_, _, to) | :return_to(to) => to
  }

  if transfer is :call(_, _, _) and not @direct_calls.has(transfer) {
    @stats.indirect_calls += 1
    @direct_calls.push(transfer)
  }

  if @residents.any(resident => resident.name == name) { return }
  size = size_of(@program, name)
  if @head + size > @area_bytes { @head = @ring_start }
  @evict_between(@head, @head + size)
  @load(name, is_pinned: false)
  if transfer is :return_to(_) { @stats.redirected_returns += 1 }
}

fn PlainLoader.evict_between(edit self, from: Int, to: Int) {
  for Resident { name, offset, size, .. } in copy @residents {
    if offset + size <= from or to <= offset { continue }
    @residents.retain(resident => resident.name != name)
    @direct_calls.retain(
      call => call is :call(caller, _, callee) and caller != name and callee != name
    )
    @stats.evictions += 1
  }
}

fn PlainLoader.load(edit self, name: Str, is_pinned: Bool) {
  size = size_of(@program, name)
  @residents.push(Resident { name, offset: @head, size, is_pinned })
  @residents.sort_by(resident => resident.offset)
  @head += size
  @stats.loads += 1
  @stats.bytes_loaded += size
}

fn size_of(program: Program, name: Str) -> Int {
  program.bytes_of(name) else panic("it's one of the program's names")
}
