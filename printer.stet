// Collects what a run prints, so that a short piece takes one copy and the output seldom grows.
part proofs/printer

const buffer_size = 4096

// A text of up to this size is copied as if it were just that long, which needs no branch.
pub const short_text_size = 64

// A number is written in groups of up to six digits.
const group_limit = 1_000_000

// That's enough for the least Int, and for the last group's store to run past its end.
const number_room = 32

pub type Printer { buffer: [u8; buffer_size], size: Size } where size <= buffer_size

pub fn Printer.new() -> Printer { Printer { buffer: [0; buffer_size], size: 0 } }

// What's been printed, and hasn't reached the output yet.
pub spec fn Printer.pending(self) -> [u8] {
  opaque
  @buffer[..@size]
}

pub fn Printer.flush(edit self, edit output: List<u8>) {
  claim output == old output + (old self).pending() and @pending().is_empty()

  output.extend(@buffer[..@size])
  @size = 0
}

pub fn Printer.add_text(edit self, text: [u8], edit output: List<u8>) {
  claim output + @pending() == old output + (old self).pending() + text

  if text.size > buffer_size - @size {
    @flush(edit output)
    output.extend(text)
    return
  }

  @buffer[@size..@size + text.size].copy_from(text)
  @size += text.size
}

pub fn Printer.add_number(edit self, number: Int, edit output: List<u8>) {
  claim output + @pending() == old output + (old self).pending() + signed_decimal(number)

  if @size > buffer_size - number_room { @flush(edit output) }
  if number < 0 { @add_text("-", edit output) }
  @add_groups(u64(i128(number).abs()))
}

fn Printer.add_groups(edit self, number: u64) {
  claim @pending() == (old self).pending() + decimal(number)

  digits = digits_of(Int(number % group_limit))
  proof last_digits(number, digits)
  if number < group_limit {
    @add_digits(digits, leading_zeros(digits))
  } else {
    // allow(may-not-terminate): each call has a millionth of the number.
    @add_groups(number / group_limit)
    @add_digits(digits, 0)
  }
}

// The next two are for the interpreter's loop, and make no calls. They take only what's common, and
// otherwise print nothing and return false.

// Prints the first `size` bytes of `padded`.
pub inline fn Printer.try_text(edit self, padded: [u8], size: Size) -> Bool {
  require padded.size == short_text_size
  claim @pending() == (old self).pending() + if result { padded[..size] } else { [] }

  start = @size
  if size > short_text_size or start > buffer_size - short_text_size { return false }
  @buffer[start..start + short_text_size].copy_from(padded)
  @size = start + size
  true
}

pub inline fn Printer.try_number(edit self, number: Int) -> Bool {
  claim @pending() == (old self).pending() + if result { signed_decimal(number) } else { [] }

  if not (0 <= number < group_limit) or @size > buffer_size - number_room { return false }
  digits = digits_of(number)
  proof last_digits(number, digits)
  @add_digits(digits, leading_zeros(digits))
  true
}

// The values of a number's three digits, a byte for each, with the first in the lowest.
const digits_below_1000: List<u32> =
  List.filled_by(1000, n => { u32((n / 100) | ((n / 10 % 10) << 8) | ((n % 10) << 16)) })

// The same for six digits.
inline fn digits_of(group: Int) -> u64 {
  require 0 <= group < group_limit
  claim has_digits(result, group)

  u64(digits_below_1000[group / 1000]) | (u64(digits_below_1000[group % 1000]) << 24)
}

// The last digit is never counted.
inline fn leading_zeros(digits: u64) -> Int {
  claim 0 <= result < 6 and (result == 5 or byte_of(digits, result) != 0)
  claim every k in 0..5 { k >= result or byte_of(digits, k) == 0 }

  min((digits | (1 << 40)).trailing_zeros() / 8, 5)
}

inline fn Printer.add_digits(edit self, digits: u64, skipped: Int) {
  require 0 <= skipped < 6
  claim @pending() == (old self).pending() + text_of(digits)[skipped..]

  @buffer.store_le64(@size, (digits | 0x3030_3030_3030) >> (8 * skipped))
  @size += 6 - skipped
}
