test "a procedure may call itself, or one that's added later" {
  var builder = Builder.new()
  builder.add("main", [:call("later", 1), :call("main", 2), :return_value(0)])
  builder.add("later", [:return_value(0)])
  program = builder.build()

  expect program.storage.code.load_le32s(word => word) == [0x0116, 1, 0x0216, 0, 0x15, 0x15]
  expect program.names() == ["main", "later"]
  expect program.bytes() == 24
  expect program.bytes_of("later") == 4 and program.bytes_of("never") is none
}

test "a procedure that's refused leaves nothing behind" {
  var builder = Builder.new()
  expect builder.add("main", [:call("missing", 0)]) fails BuildError {
    procedure: "main",
    problem: :bad_body(:runs_off_the_end),
  }

  builder.add("main", [:return_value(0)])
  expect builder.add("main", [:return_value(1)]) fails BuildError { problem: :duplicate_name, .. }
  expect builder.build().bytes() == 4
}

fn complaint(name: Str, body: [Instruction]) -> Text {
  {
    var builder = Builder.new()
    builder.add("main", [:return_value(0)])
    builder.add(name, body)
    _ = builder.build()
  } catch error {
    return "{error}"
  }

  "none"
}

test complaint {
  "main", [:return_value(0)]                  => "there's already a procedure named main"
  "a", [:call("b", 0), :return_value(0)]      => "a calls b, which was never added"
  "a", []                                     => "a has to end with a return or a jump"
  "a", [:jump("x")]                           => "a has no label named x"
  "a", [:label("x"), :label("x"), :jump("x")] => "a has two labels named x"
}

// slow/limits.sh runs a program that really has them.
test "a program may have more than 2^24 calls" {
  var builder = Builder { ..Builder.new(), site_count: 1 << 24 }
  builder.add("main", [:call("main", 0), :return_value(0)])
  expect builder.build().bytes() == 12
}

// A builder that was this full would take 16 GiB. Its claims say that it refuses in just this way.
test "a program can't have more words than there are addresses" {
  full = word_count_with("last", bytecode.max_program_words - 1, 1)
  expect full == bytecode.max_program_words
  expect word_count_with("extra", full, 1) fails BuildError {
    procedure: "extra",
    problem: :bad_body(:too_large),
  }
}

expect "{BuildError { procedure: "help", problem: :bad_body(:too_large) }}"
  == "help makes the program too large for the bytecode format"
