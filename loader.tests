import ./instruction { Instruction }
import ./ring { CodeSize }

// Makes a loader for procedures that do nothing but call the listed ones. A procedure that makes n
// calls takes 2n + 1 words.
fn loader_for(callees: [List<Int>], pins: [Int], spare_words: Size) -> Loader {
  var builder = program.Builder.new()
  for id, called in callees {
    builder.add("{id}", called.map(callee => Instruction.call("{callee}", 0)) + [:return_value(0)])
  }

  storage = builder.build().storage
  demands = List.filled_by(callees.size, id => {
    ring.Demand { size: storage.size_of(id), is_pinned: pins.has(id) }
  })

  Loader.new(
    storage,
    Ring.new(demands, ring.room_needed(demands) + spare_words) else panic("there's room"),
  )
}

// Makes a procedure's nth call through the loader.
fn Loader.call(edit self, caller: u32, n: u32) -> u32 {
  @resolve_call(Site { caller, offset: 2 * n }, @stored(caller)[2 * n + 1])
}

fn Loader.stored(self, id: u32) -> List<u32> {
  @storage.code.load_le32s(word => word)[@storage.starts[id]..@storage.starts[id + 1]].list()
}

fn Loader.loaded(self, id: u32) -> List<u32> {
  @code.load_le32s(word => word)[@address_of(id)..][..@storage.size_of(id)].list()
}

// Where a procedure's nth call goes, if it's patched.
fn Loader.target_of(self, caller: u32, n: u32) -> u32? {
  words = @loaded(caller)
  if words[2 * n] == op_patched_call { words[2 * n + 1] } else { none }
}

test "a call is patched until its callee is evicted" {
  var loader = loader_for([[1, 2], [], []], [0], 0)
  expect loader.target_of(0, 0) is none
  address = loader.call(0, 0)
  expect loader.target_of(0, 0) == address
  expect loader.call(0, 1) == address
  expect loader.target_of(0, 0) is none and loader.target_of(0, 1) == address
  expect loader.stats == Stats { loads: 3, bytes_loaded: 28, evictions: 1, indirect_calls: 2 }
}

test "a callee that's loaded over its caller isn't patched by mistake" {
  var loader = loader_for([[1], [1]], [], 0)
  _ = loader.fetch(0)
  expect loader.call(0, 0) == 0
  expect loader.loaded(1) == loader.stored(1)
  expect loader.address_of(0) == absent
}

test "a return follows its caller to a new address" {
  var loader = loader_for([[1], []], [], 0)
  _ = loader.fetch(0)
  _ = loader.call(0, 0)
  expect loader.resolve_return(0) == 0

  loader = loader_for([[1], [2], []], [], 3)
  _ = loader.fetch(0)
  _ = loader.call(0, 0)
  _ = loader.call(1, 0)
  expect loader.address_of(0) == absent
  expect loader.resolve_return(0) == 1
}

test "adding a pin puts back the calls into the ring, and leaves those between pins" {
  var loader = loader_for([[1, 2, 3], [], [], []], [0, 1], 1)
  expect loader.call(0, 0) == 7 and loader.call(0, 1) == 8 and loader.call(0, 2) == 9
  loader.add_pins(ring.with_pins(loader.ring.demands(), [3]))
  expect loader.target_of(0, 0) == 7
  expect loader.target_of(0, 1) is none and loader.target_of(0, 2) is none
  expect loader.stats == Stats { loads: 5, bytes_loaded: 44, evictions: 2, indirect_calls: 3 }
  expect loader.call(0, 1) == 9 and loader.call(0, 2) == 8
  loader.audit()
}

expect Stats { loads: 3, bytes_loaded: 500 }.load_time(10ms, 10_000) == 80ms

// Looks at every loaded word.
fn Loader.audit(self) {
  for id in 0..u32(@ring.slots.size) {
    if @address_of(id) == absent { continue }
    var words = @loaded(id)
    for n in 0..u32(words.size / 2) {
      target = @target_of(id, n) else continue
      callee = @stored(id)[2 * n + 1]
      expect target == @address_of(callee) and @owners[target] == callee
      (words[2 * n], words[2 * n + 1]) = (op_call, callee)
    }

    expect words == @stored(id)
  }

  expect not @lists.is_full(2 * @storage.site_count + @ring.slots.size + 1)
}

test "a list of sites doesn't keep growing while the head skips its procedure" {
  var loader = loader_for([[1, 1], [], [1, 1]], [], 1)
  _ = loader.fetch(0)
  skipped = loader.call(0, 0)
  for _ in 0..50 {
    for caller in [2, 0] {
      _ = loader.fetch(u32(caller))
      expect loader.call(u32(caller), 0) == skipped and loader.call(u32(caller), 1) == skipped
      loader.audit()
    }
  }
}

type Few = u32 where it < 12
type Step = fetch(Few) | call(Few, Few) | come_back(Few) | add_pin(Few)

test "no address is ever stale" (steps: List<Step>, pin: Few, spare_words: Few) {
  callees: List<List<Int>> = [[1, 2, 3], [1, 4], [], [0, 5, 5, 2], [3], [4, 2]]
  var loader = loader_for(callees, [Int(pin)], spare_words)
  pinned_at = loader.address_of(pin % 6)
  for step in steps {
    _ = match step {
      :fetch(id) => loader.fetch(id % 6)
      :call(id, n) => loader.call(id % 6, n % (CodeSize.of(callees[id % 6].size) else continue))
      :come_back(id) => loader.resolve_return(id % 6)
      :add_pin(id) => {
        demands = ring.with_pins(loader.ring.demands(), [id % 6])
        if ring.room_needed(demands) > loader.ring.end { continue }
        loader.add_pins(demands)
        loader.address_of(id % 6)
      }
    }

    loader.audit()
    expect pin >= 6 or loader.address_of(pin) == pinned_at
  }
}
