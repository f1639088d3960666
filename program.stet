// Builds a program, and keeps it in simulated storage.
part proofs/program

import ./bytecode { Call, Encoded, Flaw, op_call, word_bytes }
import ./instruction { Instruction }
import ./layout { is_instruction, offset_of }
import ./ring { CodeSize }

// The procedures as they were written.
type Bodies = ProofOnly<List<List<Instruction>>>

// Procedures are numbered in the order they were added, and their code is laid end to end.
pub type Storage {
  pub readonly code: List<u8>,
  // Where each procedure begins, in words, and then where the last one ends.
  pub readonly starts: List<u32>,
  pub readonly names: Set<Text>,
  pub readonly site_count: Size,
  pub readonly bodies: Bodies,
}
  // These are checked once, when a program is built.
  where starts.size == names.size + 1,
    starts[0] == 0,
    every id in 0..names.size { starts[id] < starts[id + 1] },
    Int(starts[names.size]) * word_bytes == code.size,
    starts[names.size] <= bytecode.max_program_words
  // The code is what the procedures say, and each call has its callee's id.
  claim is_stored(@code, @starts, @names, @bodies, [])

pub fn Storage.id_of(self, name: Str) -> u32? { u32(try @names.position(name)) }

pub fn Storage.name_of(self, id: Int) -> Str { @names.key_at(id) }

// The size of a procedure, in words.
pub fn Storage.size_of(self, id: Int) -> CodeSize {
  require 0 <= id < @names.size

  @starts[id + 1] - @starts[id]
}

// A finished program. It never changes, and its copies share one storage.
pub type Program { internal storage: Frozen<Storage> }

// The size of all the program's code.
pub fn Program.bytes(self) -> Int { @storage.code.size }

// The size of one procedure, or none if there's no procedure of that name.
pub fn Program.bytes_of(self, name: Str) -> Int? {
  Int(@storage.size_of(try @storage.id_of(name))) * word_bytes
}

// The names of the procedures, in the order they were added.
pub fn Program.names(self) -> List<Text> { @storage.names.keys() }

pub type BuildProblem = duplicate_name | unknown_callee(Text) | bad_body(Flaw)
pub data BuildError { procedure: Text, problem: BuildProblem }

BuildError is Shown {
  fn text(self) -> Text {
    match @problem {
      :duplicate_name => "there's already a procedure named {@procedure}"
      :unknown_callee(name) => "{@procedure} calls {name}, which was never added"
      :bad_body(:runs_off_the_end) => "{@procedure} has to end with a return or a jump"
      :bad_body(:unknown_label(label)) => "{@procedure} has no label named {label}"
      :bad_body(:duplicate_label(label)) => "{@procedure} has two labels named {label}"
      :bad_body(:too_large) => "{@procedure} makes the program too large for the bytecode format"
    }
  }
}

// A call to a procedure that hadn't been added yet.
data Forward { caller: Size, call: Call }

pub type Builder {
  code: List<u8> = [],
  starts: List<u32> = [0],
  names: Set<Text> = Set(),
  forwards: List<Forward> = [],
  site_count: Size = 0,
  word_count: Size = 0,
  bodies: Bodies = proof_only([]),
}
  claim @starts.last() is some(end) and end == @word_count and @code.size == end * word_bytes
  claim is_stored(@code, @starts, @names, @bodies, @forwards)

pub fn Builder.new() -> Builder { Builder {} }

// Adds a procedure, which may call itself or one that's added later.
pub fn Builder.add(edit self, name: Str, body: [Instruction]) fails BuildError {
  claim succeeds
    == (not (old @names).has(name)
      and layout.is_encodable(body)
      and old @word_count + offset_of(body, body.size) <= bytecode.max_program_words)
  claim if fails { identical(self, old self) }
  claim if fails error and not (old @names).has(name) and layout.is_encodable(body) {
    error.procedure == name and error.problem == :bad_body(:too_large)
  }

  claim if succeeds {
    @bodies == old @bodies + [body] and @names.position(name) == old @bodies.size
  }

  claim every other: Text {
    other == name or @names.position(other) == (old @names).position(other)
  }

  if @names.has(name) {
    fail BuildError { procedure: name, problem: :duplicate_name }
  }

  Encoded { code, calls } = bytecode.encode(body) catch flaw {
    fail BuildError { procedure: name, problem: :bad_body(flaw) }
  }

  caller = @names.size
  @word_count = word_count_with(name, @word_count, code.size / word_bytes)
  @site_count += calls.size
  @names.add(name)
  @code.extend(code)
  @starts.push(u32(@word_count))
  @bodies = proof_only(@bodies + [body])

  spec unlinked = calls.map(call => Forward { caller, call })
  proof procedure_is_added(old self, @names, code, body, calls)
  for n, call in take calls {
    invariant is_stored(@code, @starts, @names, @bodies, @forwards + unlinked[n..])

    spec before = @code
    forward = Forward { caller, call }
    if link(edit @code, @starts, @names, forward) {
      proof call_is_linked(
        before,
        @code,
        @starts,
        @names,
        @bodies,
        @forwards,
        forward,
        unlinked[n + 1..],
      )
    } else {
      @forwards.push(forward)
    }
  }
}

// A program's size once a procedure is added. It fails if there aren't that many addresses.
fn word_count_with(name: Str, earlier: Size, added: Size) -> Size fails BuildError {
  if earlier + added > bytecode.max_program_words {
    fail BuildError { procedure: name, problem: :bad_body(:too_large) }
  }

  earlier + added
}

// Finishes the program, once every procedure that's called has been added.
pub fn Builder.build(take self) -> Program fails BuildError {
  claim succeeds == every body in old @bodies {
    every instruction in body {
      if instruction is :call(callee, _) { (old @names).has(callee) }
    }
  }

  claim if succeeds {
    result.storage.bodies == old @bodies and identical(result.storage.names, old @names)
  }

  Builder { code: unlinked, starts, names, forwards, site_count, bodies, .. } = take self
  var code = unlinked
  for n, forward in forwards {
    spec before = code
    if not link(edit code, starts, names, forward) {
      fail BuildError {
        procedure: names.key_at(forward.caller),
        problem: :unknown_callee(forward.call.callee),
      }
    }

    proof call_is_linked(before, code, starts, names, bodies, [], forward, forwards[n + 1..])
  }

  Program { storage: Frozen.of(Storage { code, starts, names, site_count, bodies }) }
}

// Writes the callee's id into a call. Returns false if there's no such procedure yet.
fn link(edit code: [u8], starts: [u32], names: Set<Text>, forward: Forward) -> Bool {
  claim if result { is_linked(old code, code, starts, names, forward) } else { code == old code }

  callee = names.position(forward.call.callee) else return false
  code.store_le32((starts[forward.caller] + forward.call.at + 1) * word_bytes, u32(callee))
  true
}

// A procedure as it was written.
pub spec fn Storage.body(self, id: Int) -> [Instruction] { @bodies.get(id) else [] }

// The procedure that a line calls, if it's a call.
pub spec fn Storage.callee_at(self, id: Int, line: Int) -> u32? {
  if @body(id).get(line) is some(:call(name, _)) { @id_of(name) } else { none }
}

// Whether `code` has these procedures, with an id in every call but the `unlinked` ones.
spec fn is_stored(
  code: [u8],
  starts: [u32],
  names: Set<Text>,
  bodies: [List<Instruction>],
  unlinked: [Forward],
) -> Bool {
  opaque
  bodies.size == names.size
    and starts.size == bodies.size + 1
    and (every forward in unlinked {
      bodies.get(forward.caller) is some(body) and forward.call.is_in(body)
    })
    and (every id in 0..starts.size {
      every earlier in 0..id { starts[earlier] <= starts[id] }
    })
    and every id, body in bodies {
      layout.is_closed(body)
        and starts[id] + offset_of(body, body.size) == starts[id + 1]
        and every line in 0..body.size {
          is_pending = any forward in unlinked {
            forward.caller == id and forward.call.line == line
          }

          has_stored_line(code, starts[id], names, body, line, is_pending)
        }
    }
}

spec fn has_stored_line(
  code: [u8],
  origin: Int,
  names: Set<Text>,
  body: [Instruction],
  line: Int,
  is_pending: Bool,
) -> Bool {
  if is_instruction(body, line) {
    layout.has_line(code, origin, body, line)
      and if body[line] is :call(name, _) {
        layout.call_at(code, origin + offset_of(body, line)) is some((bytecode.op_call, callee))
          and (is_pending or names.position(name) == Int(callee))
      }
  }
}
