// Why the builder's storage always has the procedures that it was given.
part of program

// What Storage's claim says of one line.
pub proof fn line_is_stored(storage: Storage, id: Int, line: Int) {
  body = storage.body(id)

  require is_instruction(body, line)

  claim 0 <= id < storage.names.size
  claim offset_of(body, line) + layout.words_of(body[line]) <= storage.size_of(id)
  claim layout.has_line(storage.code, storage.starts[id], body, line)
  claim if body[line] is :call(_, _) {
    storage.callee_at(id, line) is some(callee)
      and layout.call_at(storage.code, storage.starts[id] + offset_of(body, line))
        == (op_call, callee)
  }

  layout.lines_are_apart(body)
}

pub proof fn body_is_stored(storage: Storage, id: Int) {
  require 0 <= id < storage.names.size
  claim layout.is_closed(storage.body(id))
  claim is_instruction(storage.body(id), layout.skip_labels(storage.body(id), 0))
  claim offset_of(storage.body(id), storage.body(id).size) == storage.size_of(id)
}

proof fn procedure_is_added(
  was: Builder,
  names: Set<Text>,
  code: [u8],
  body: [Instruction],
  calls: [Call],
) {
  end = was.word_count + offset_of(body, body.size)

  require bytecode.encodes(code, calls, body), end <= bytecode.max_program_words
  require names.size == was.names.size + 1
  require every name: Text {
    not was.names.has(name) or names.position(name) == was.names.position(name)
  }

  claim is_stored(
    was.code + code,
    was.starts + [u32(end)],
    names,
    was.bodies + [body],
    was.forwards + calls.map(call => Forward { caller: was.names.size, call }),
  )

  whole = was.code + code
  prove every id, earlier in was.bodies {
    layout.is_moved(was.code, was.starts[id], whole, was.starts[id], earlier)
  } by {
    layout.body_moves(was.code, was.starts[id], whole, was.starts[id], earlier)
  }

  layout.body_moves(code, 0, whole, was.word_count, body)
}

// Whether the only change is that this call has been given its callee's id.
spec fn is_linked(
  before: [u8],
  after: [u8],
  starts: [u32],
  names: Set<Text>,
  forward: Forward,
) -> Bool {
  at = ((starts.get(forward.caller) else 0) + forward.call.at + 1) * word_bytes
  after.size == before.size
    and after.le32(at) is some(callee)
    and names.position(forward.call.callee) == Int(callee)
    and every other in 0..after.size {
      at <= other < at + word_bytes or after[other] == before[other]
    }
}

proof fn call_is_linked(
  before: [u8],
  after: [u8],
  starts: [u32],
  names: Set<Text>,
  bodies: [List<Instruction>],
  skipped: [Forward],
  forward: Forward,
  rest: [Forward],
) {
  require is_stored(before, starts, names, bodies, skipped + [forward] + rest)
  require is_linked(before, after, starts, names, forward)
  claim is_stored(after, starts, names, bodies, skipped + rest)

  layout.lines_are_apart(bodies[forward.caller])
  prove every id, body in bodies {
    every line in 0..body.size {
      at = starts[id] + offset_of(body, line)
      if is_instruction(body, line) and (id != forward.caller or line != forward.call.line) {
        layout.has_line(after, starts[id], body, line)
          and if body[line] is :call(_, _) {
            layout.call_at(after, at) == layout.call_at(before, at)
          }
      }
    }
  } by {
    layout.lines_are_apart(body)
    layout.line_moves(before, starts[id], after, starts[id], body, line)
  }

  prove has_stored_line(
    after,
    starts[forward.caller],
    names,
    bodies[forward.caller],
    forward.call.line,
    false,
  )
}
