// A slow, plain model of the ring and its patched calls.
import ringvm { Program, Resident, Stats }
import ./plain { Transfer }

// Works out what the loader should have done, and what it should have left in the ring, by
// searching all that's loaded at every transfer.
pub fn plain_loader(
  program: Program,
  area_bytes: Size,
  pins: [Text],
  transfers: [Transfer],
) -> (Stats, List<Resident>) {
  ring_start = pins.sum(name => size_of(program, name))
  var stats = Stats { loads: pins.size, bytes_loaded: ring_start }, head = ring_start
  var spans = Map<Text, (Int, Int)>(), direct_calls = List<Transfer>()
  for transfer in transfers {
    name = match transfer {
      :begin(to) | :call(_, _, to) | :return_to(to) => to
    }

    if transfer is :call(_, _, _) and not direct_calls.has(transfer) {
      stats.indirect_calls += 1
      direct_calls.push(transfer)
    }

    if pins.has(name) or spans.has(name) { continue }
    size = size_of(program, name)
    from = if head + size <= area_bytes { head } else { ring_start }
    head = from + size
    for other, (start, end) in copy spans {
      if end <= from or head <= start { continue }
      spans.swap_remove(other)
      direct_calls.retain(
        call => call is :call(caller, _, callee) and caller != other and callee != other
      )
      stats.evictions += 1
    }

    spans[name] = (from, head)
    stats.loads += 1
    stats.bytes_loaded += size
    if transfer is :return_to(_) { stats.redirected_returns += 1 }
  }

  in_ring = spans.map((name, (start, end)) => {
    Resident { name, offset: start, size: end - start, is_pinned: false }
  })

  (stats, in_ring.sorted_by(resident => resident.offset))
}

fn size_of(program: Program, name: Str) -> Int {
  program.bytes_of(name) else panic("it's one of the program's names")
}
