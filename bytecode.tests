fn Encoded.words(self) -> List<u32> { @code.load_le32s(word => word) }

test "a value takes one word if it fits in 16 bits, and three if it doesn't" {
  words = encode([:set(1, -32768), :set(2, 32768), :return_value(3)]).words()
  expect words == [0x8000_0100, 0x0201, 0x8000, 0, 0x0315]
}

test "text is padded to a whole word" {
  words = encode([:print("abcde"), :return_value(0)]).words()
  expect words == [fusion.fuse(op_print, op_return, op_return), 5, 0x6463_6261, 0x65, op_return]
}

test "a jump holds its distance, forward or back" {
  words = encode([:label("top"), :jump("end"), :move(0, 0), :label("end"), :jump("top")]).words()
  expect words == [op_jump, 3, op_move, op_jump, u32.wrap(-3)]
}

test "calls are listed, and stored unpatched" {
  encoded = encode([:call("a", 4), :call("b", 5), :return_value(0)])
  expect encoded.words() == [0x0416, 0, 0x0516, 0, op_return]
  expect encoded.calls[1] is Call { callee: "b", at: 2, .. }
}

test "a wait takes one word" {
  expect encode([:wait_for_key(7), :return_value(0)]).words() == [0x0718, op_return]
}

// slow/limits.sh tries these two limits through a Builder, at full size.
test "a text's size has to fit in a word" {
  expect size_word((1 << 32) - 1) == 0xffff_ffff
  expect size_word(1 << 32) fails :too_large
}

test "a jump's distance has to fit in a word, forward or back" {
  expect distance_word((1 << 31) - 1) == 0x7fff_ffff
  expect distance_word(-(1 << 31)) == 0x8000_0000
  expect distance_word(each(1 << 31, -(1 << 31) - 1)) fails :too_large
}

test "control can't leave a procedure by its end" {
  expect encode([]) fails :runs_off_the_end
  expect encode([:call("a", 0)]) fails :runs_off_the_end
  expect encode([:label("top"), :jump_if(0, :less, 1, "top")]) fails :runs_off_the_end
  expect encode([:jump("end"), :return_value(0), :label("end")]) fails :runs_off_the_end
}

test "a label has to be there exactly once" {
  expect encode([:jump("a")]) fails :unknown_label("a")
  expect encode([:label("a"), :label("a"), :jump("a")]) fails :duplicate_label("a")
}
