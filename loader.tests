import ./instruction { Instruction }

// Makes a loader for procedures that do nothing but call the listed ones. A procedure that makes n
// calls takes 2n + 1 words.
fn loader_for(callees: [List<Int>], pins: [Int], spare_words: Size) -> Loader {
  var builder = program.Builder.new()
  for id, called in callees {
    builder.add("{id}", called.map(callee => Instruction.call("{callee}", 0)) + [:return_value(0)])
  }

  storage = builder.build().storage
  demands = List.filled_by(callees.size, id => {
    ring.Demand { size: storage.procedures[id].words.size, is_pinned: pins.has(id) }
  })

  Loader.new(
    storage,
    Ring.new(demands, ring.room_needed(demands) + spare_words) else panic("there's room"),
  )
}

fn Loader.target_of(self, site_id: Size) -> Int? {
  site = @storage.sites[site_id]
  Int(@code[(try @address_of(site.caller)) + site.target_at])
}

test "a call is patched until its callee is evicted" {
  var loader = loader_for([[1, 2], [], []], [0], 0)
  expect loader.target_of(0) == call_stub
  address = loader.resolve_call(0)
  expect loader.target_of(0) == address
  expect loader.resolve_call(1) == address
  expect loader.target_of(0) == call_stub and loader.target_of(1) == address
  expect loader.stats == Stats { loads: 3, bytes_loaded: 28, evictions: 1, indirect_calls: 2 }
}

test "a callee that's loaded over its caller isn't patched by mistake" {
  var loader = loader_for([[1], [1]], [], 0)
  _ = loader.fetch(0)
  expect loader.resolve_call(0) == area_start
  expect loader.code[area_start..] == loader.storage.procedures[1].words
  expect loader.links[0].return_point == return_stub
}

test "a return follows its caller to a new address" {
  var loader = loader_for([[1], []], [], 0)
  _ = loader.fetch(0)
  _ = loader.resolve_call(0)
  expect loader.resolve_return(0) == area_start + 2

  loader = loader_for([[1], [2], []], [], 3)
  _ = loader.fetch(0)
  _ = loader.resolve_call(0)
  _ = loader.resolve_call(1)
  expect loader.links[0].return_point == return_stub
  expect loader.resolve_return(0) == area_start + 3
}

expect Stats { loads: 3, bytes_loaded: 500 }.load_time(10ms, 100us) == 80ms

// Looks at every loaded word and every return point.
fn Loader.audit(self) {
  for id, procedure in @storage.procedures {
    address = @address_of(id) else continue
    var words = copy @code[address..address + procedure.words.size]
    for site in @storage.sites {
      if site.caller == id and @address_of(site.callee) == Int(words[site.target_at]) {
        words[site.target_at] = call_stub
      }
    }

    expect words == procedure.words
  }

  for site_id, site in @storage.sites {
    after_call = @address_of(site.caller).map(address => address + site.target_at + 1)
    expect @links[site_id].return_point == (after_call else return_stub)
  }
}

type Few = Int where 0 <= it < 12
type Step = fetch(Few) | call(Few) | come_back(Few)

test "no address is ever stale" (steps: List<Step>, pin: Few, spare_words: Few) {
  var loader = loader_for([[1, 2, 3], [1, 4], [], [0, 5, 5, 2], [3], [4, 2]], [pin], spare_words)
  pinned_at = loader.address_of(pin % 6)
  for step in steps {
    _ = match step {
      :fetch(id) => loader.fetch(id % 6)
      :call(site_id) => loader.resolve_call(site_id)
      :come_back(site_id) => loader.resolve_return(site_id)
    }

    loader.audit()
    expect pin >= 6 or loader.address_of(pin) == pinned_at
    expect loader.patched.sum(sites => sites.size) == loader.is_listed.count(is_listed => is_listed)
  }
}
