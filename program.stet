// Builds a program, and keeps it in simulated storage.
import ./bytecode { Call, Encoded, Flaw, word_bytes }
import ./instruction { Instruction }

// Procedures are numbered in the order they were added, and their code is laid end to end.
pub data Storage {
  code: List<u8>,
  starts: List<u32>,  // Where each procedure begins, in words, and then where the last one ends.
  names: Set<Text>,
}

pub fn Storage.id_of(self, name: Str) -> u32? { u32(try @names.position(name)) }

pub fn Storage.name_of(self, id: Int) -> Str { @names.key_at(id) }

// The size of a procedure, in words.
pub fn Storage.size_of(self, id: Int) -> u32 { @starts[id + 1] - @starts[id] }

// A finished program. It never changes, and its copies share one storage.
pub type Program { internal storage: Frozen<Storage> }

// The size of all the program's code.
pub fn Program.bytes(self) -> Int { @storage.code.size }

// The size of one procedure, or none if there's no procedure of that name.
pub fn Program.bytes_of(self, name: Str) -> Int? {
  Int(@storage.size_of(try @storage.id_of(name))) * word_bytes
}

// The names of the procedures, in the order they were added.
pub fn Program.names(self) -> List<Text> { @storage.names.keys() }

pub type BuildProblem = duplicate_name | unknown_callee(Text) | bad_body(Flaw)
pub data BuildError { procedure: Text, problem: BuildProblem }

BuildError is Shown {
  fn text(self) -> Text {
    match @problem {
      :duplicate_name => "there's already a procedure named {@procedure}"
      :unknown_callee(name) => "{@procedure} calls {name}, which was never added"
      :bad_body(:runs_off_the_end) => "{@procedure} has to end with a return or a jump"
      :bad_body(:unknown_label(label)) => "{@procedure} has no label named {label}"
      :bad_body(:duplicate_label(label)) => "{@procedure} has two labels named {label}"
      :bad_body(:too_large) => "{@procedure} makes the program too large for the bytecode format"
    }
  }
}

// A call to a procedure that hadn't been added yet.
data Forward { caller: Size, call: Call }

pub type Builder { storage: Storage, forwards: List<Forward>, site_count: Size, word_count: Size }

pub fn Builder.new() -> Builder {
  Builder {
    storage: Storage { code: [], starts: [0], names: Set() },
    forwards: [],
    site_count: 0,
    word_count: 0,
  }
}

// Adds a procedure, which may call itself or one that's added later.
pub fn Builder.add(edit self, name: Str, body: [Instruction]) fails BuildError {
  claim if fails { identical(self, old self) }

  if @storage.names.has(name) {
    fail BuildError { procedure: name, problem: :duplicate_name }
  }

  Encoded { code, calls } = bytecode.encode(body, @site_count) catch flaw {
    fail BuildError { procedure: name, problem: :bad_body(flaw) }
  }

  if @word_count + code.size / word_bytes > bytecode.max_program_words {
    fail BuildError { procedure: name, problem: :bad_body(:too_large) }
  }

  caller = @storage.names.size
  @word_count += code.size / word_bytes
  @site_count += calls.size
  @storage.names.add(name)
  @storage.code.extend(code)
  @storage.starts.push(u32(@word_count))
  for call in take calls {
    if not @storage.link(caller, call) { @forwards.push(Forward { caller, call }) }
  }
}

// Finishes the program, once every procedure that's called has been added.
pub fn Builder.build(take self) -> Program fails BuildError {
  var storage = take @storage
  for Forward { caller, call } in @forwards {
    if not storage.link(caller, call) {
      fail BuildError { procedure: storage.name_of(caller), problem: :unknown_callee(call.callee) }
    }
  }

  storage.code.shrink_to_fit()
  Program { storage: Frozen.of(storage) }
}

// Writes the callee's id into a call. Returns false if there's no such procedure.
fn Storage.link(edit self, caller: Size, call: Call) -> Bool {
  callee = @id_of(call.callee) else return false
  @code.store_le32((@starts[caller] + call.at + 1) * word_bytes, callee)
  true
}
