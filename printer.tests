// Prints a number as the interpreter does.
fn Printer.number(edit self, number: Int, edit output: List<u8>) {
  if not @try_number(number) { @add_number(number, edit output) }
}

test "numbers are printed in decimal, on both sides of each power of ten" {
  var printer = Printer.new(), output = List<u8>(), expected = ""
  var numbers: List<Int> = [Int.min_value(), Int.max_value()]
  for power in 0..=18 {
    for step in -2..=2 { numbers.extend([10.pow(power) + step, step - 10.pow(power)]) }
  }

  for number in 0..2100 { numbers.extend([number, number * 999]) }
  for number in numbers {
    printer.number(number, edit output)
    expected.add("{number}")
  }

  printer.flush(edit output)
  expect output == expected.bytes
}

type Piece = number(Int) | short(u8) | long(u16)

test "pieces come out in order, wherever the buffer fills" (pieces: List<Piece>, room: u8) {
  var printer = Printer.new(), output = List<u8>(), expected = List<u8>()
  for piece in [Piece.long(u16(buffer_size - Int(room)))] + pieces {
    size: Size = match piece {
      :number(number) => {
        printer.number(number, edit output)
        expected.extend("{number}")
        continue
      }
      :short(bytes) => bytes
      :long(bytes) => bytes % 5000
    }

    padded = List.filled_by(size + short_text_size, at => u8.wrap(at + size))
    if not printer.try_text(padded[..short_text_size], size) {
      printer.add_text(padded[..size], edit output)
    }

    expected.extend(padded[..size])
  }

  printer.flush(edit output)
  expect output == expected
}
