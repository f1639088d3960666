// Builds a program, and keeps it in simulated storage.
import ./bytecode { Call, Flaw, word_bytes }
import ./instruction { Instruction }

// Procedures and call sites are numbered in the order they were added. This procedure's call sites
// are `first_site..end_site`.
pub data Procedure { name: Text, words: List<u32>, first_site: Size, end_site: Size }
  where words.size > 0

// `target_at` is the offset in the caller of the word to patch.
pub data Site { caller: Size, callee: Size, window: u8, target_at: Size }

pub data Storage { procedures: List<Procedure>, sites: List<Site>, ids: Map<Text, Size> }
  // The loader's proofs rely on these, which are checked once, when a program is built.
  where every id, site in sites { is_stored_call(procedures, id, site) },
    every id, procedure in procedures {
      every at in procedure.first_site..procedure.end_site {
        at < sites.size and sites[at].caller == id
      }
    }

// Whether a site describes an unpatched call in its caller, with more code after it to return to.
fn is_stored_call(procedures: [Procedure], id: Size, site: Site) -> Bool {
  procedures.get(site.caller) is some(caller)
    and site.callee < procedures.size
    and caller.first_site <= id < caller.end_site
    and 1 <= site.target_at < caller.words.size - 1
    and caller.words[site.target_at - 1] == id * 256 + bytecode.op_call
    and caller.words[site.target_at] == bytecode.call_stub
}

// A finished program. It never changes, and its copies share one storage.
pub type Program { internal storage: Frozen<Storage> }

// The size of all the program's code.
pub fn Program.bytes(self) -> Int {
  @storage.procedures.sum(each => each.words.size) * word_bytes
}

// The size of one procedure, or none if there's no procedure of that name.
pub fn Program.bytes_of(self, name: Str) -> Int? {
  @storage.procedures[try @storage.ids.get(name)].words.size * word_bytes
}

// The names of the procedures, in the order they were added.
pub fn Program.names(self) -> List<Text> { @storage.procedures.map(each => each.name) }

pub type BuildProblem = duplicate_name | unknown_callee(Text) | bad_body(Flaw)
pub data BuildError { procedure: Text, problem: BuildProblem }

BuildError is Shown {
  fn text(self) -> Text {
    match @problem {
      :duplicate_name => "there's already a procedure named {@procedure}"
      :unknown_callee(name) => "{@procedure} calls {name}, which was never added"
      :bad_body(:runs_off_the_end) => "{@procedure} has to end with a return or a jump"
      :bad_body(:unknown_label(label)) => "{@procedure} has no label named {label}"
      :bad_body(:duplicate_label(label)) => "{@procedure} has two labels named {label}"
      :bad_body(:too_large) => "{@procedure} makes the program too large for the bytecode format"
    }
  }
}

pub type Builder {
  procedures: List<Procedure>,
  calls: List<Call>,
  ids: Map<Text, Size>,
  word_count: Size,
}

pub fn Builder.new() -> Builder {
  Builder { procedures: [], calls: [], ids: Map(), word_count: 0 }
}

// Adds a procedure, which may call itself or one that's added later.
pub fn Builder.add(edit self, name: Str, body: [Instruction]) fails BuildError {
  claim if fails { identical(self, old self) }

  if @ids.has(name) {
    fail BuildError { procedure: name, problem: :duplicate_name }
  }

  first_site = @calls.size
  encoded = bytecode.encode(body, first_site) catch flaw {
    fail BuildError { procedure: name, problem: :bad_body(flaw) }
  }

  if @word_count + encoded.words.size > bytecode.max_program_words {
    fail BuildError { procedure: name, problem: :bad_body(:too_large) }
  }

  @word_count += encoded.words.size
  @ids[name] = @procedures.size
  @calls.append(encoded.calls)
  @procedures.push(Procedure { name, words: encoded.words, first_site, end_site: @calls.size })
}

// Finishes the program, once every procedure that's called has been added.
pub fn Builder.build(take self) -> Program fails BuildError {
  var sites = List<Site>()
  for caller, procedure in @procedures {
    for call in @calls[procedure.first_site..procedure.end_site] {
      callee = @ids.get(call.callee)
        else fail BuildError { procedure: procedure.name, problem: :unknown_callee(call.callee) }

      sites.push(Site { caller, callee, window: call.window, target_at: call.target_at })
    }
  }

  Program { storage: Frozen.of(Storage { procedures: @procedures, sites, ids: @ids }) }
}
