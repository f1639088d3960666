// Builds a program, and keeps it in simulated storage.
import ./bytecode { Call, Encoded, Flaw, word_bytes }
import ./instruction { Instruction }
import ./ring { CodeSize }

// Procedures are numbered in the order they were added, and their code is laid end to end.
pub data Storage {
  code: List<u8>,
  starts: List<u32>,  // Where each procedure begins, in words, and then where the last one ends.
  names: Set<Text>,
  site_count: Size,
}
  // These are checked once, when a program is built.
  where starts.size == names.size + 1,
    starts[0] == 0,
    every id in 0..names.size { starts[id] < starts[id + 1] },
    Int(starts[names.size]) * word_bytes == code.size,
    starts[names.size] <= bytecode.max_program_words

pub fn Storage.id_of(self, name: Str) -> u32? { u32(try @names.position(name)) }

pub fn Storage.name_of(self, id: Int) -> Str { @names.key_at(id) }

// The size of a procedure, in words.
pub fn Storage.size_of(self, id: Int) -> CodeSize {
  require 0 <= id < @names.size

  @starts[id + 1] - @starts[id]
}

// A finished program. It never changes, and its copies share one storage.
pub type Program { internal storage: Frozen<Storage> }

// The size of all the program's code.
pub fn Program.bytes(self) -> Int { @storage.code.size }

// The size of one procedure, or none if there's no procedure of that name.
pub fn Program.bytes_of(self, name: Str) -> Int? {
  Int(@storage.size_of(try @storage.id_of(name))) * word_bytes
}

// The names of the procedures, in the order they were added.
pub fn Program.names(self) -> List<Text> { @storage.names.keys() }

pub type BuildProblem = duplicate_name | unknown_callee(Text) | bad_body(Flaw)
pub data BuildError { procedure: Text, problem: BuildProblem }

BuildError is Shown {
  fn text(self) -> Text {
    match @problem {
      :duplicate_name => "there's already a procedure named {@procedure}"
      :unknown_callee(name) => "{@procedure} calls {name}, which was never added"
      :bad_body(:runs_off_the_end) => "{@procedure} has to end with a return or a jump"
      :bad_body(:unknown_label(label)) => "{@procedure} has no label named {label}"
      :bad_body(:duplicate_label(label)) => "{@procedure} has two labels named {label}"
      :bad_body(:too_large) => "{@procedure} makes the program too large for the bytecode format"
    }
  }
}

// A call to a procedure that hadn't been added yet.
data Forward { caller: Size, call: Call }

pub type Builder {
  code: List<u8> = [],
  starts: List<u32> = [0],
  names: Set<Text> = Set(),
  forwards: List<Forward> = [],
  site_count: Size = 0,
  word_count: Size = 0,
}

pub fn Builder.new() -> Builder { Builder {} }

// Adds a procedure, which may call itself or one that's added later.
pub fn Builder.add(edit self, name: Str, body: [Instruction]) fails BuildError {
  claim if fails { identical(self, old self) }

  if @names.has(name) {
    fail BuildError { procedure: name, problem: :duplicate_name }
  }

  Encoded { code, calls } = bytecode.encode(body, @site_count) catch flaw {
    fail BuildError { procedure: name, problem: :bad_body(flaw) }
  }

  if @word_count + code.size / word_bytes > bytecode.max_program_words {
    fail BuildError { procedure: name, problem: :bad_body(:too_large) }
  }

  caller = @names.size
  @word_count += code.size / word_bytes
  @site_count += calls.size
  @names.add(name)
  @code.extend(code)
  @starts.push(u32(@word_count))
  for call in take calls {
    if not @link(caller, call) { @forwards.push(Forward { caller, call }) }
  }
}

// Finishes the program, once every procedure that's called has been added.
pub fn Builder.build(take self) -> Program fails BuildError {
  var done = self
  for Forward { caller, call } in done.forwards.take() {
    if not done.link(caller, call) {
      fail BuildError {
        procedure: done.names.key_at(caller),
        problem: :unknown_callee(call.callee),
      }
    }
  }

  Builder { code, starts, names, site_count, .. } = take done
  Program { storage: Frozen.of(Storage { code, starts, names, site_count }) }
}

// Writes the callee's id into a call. Returns false if there's no such procedure yet.
fn Builder.link(edit self, caller: Size, call: Call) -> Bool {
  callee = @names.position(call.callee) else return false
  @code.store_le32((@starts[caller] + call.at + 1) * word_bytes, u32(callee))
  true
}
