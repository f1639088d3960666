// Why a group's six bytes are the last digits of its number.
part of printer

spec fn has_digits(digits: u64, group: Int) -> Bool {
  (high, low) = (group / 1000, group % 1000)
  byte_of(digits, 0) == high / 100
    and byte_of(digits, 1) == high / 10 % 10
    and byte_of(digits, 2) == high % 10
    and byte_of(digits, 3) == low / 100
    and byte_of(digits, 4) == low / 10 % 10
    and byte_of(digits, 5) == low % 10
}

spec fn text_of(digits: u64) -> [u8] { range_list(0, 6).map(k => byte_of(digits, k) | '0') }

proof fn last_digits(number: Int, digits: u64) {
  require number >= 0, has_digits(digits, number % group_limit)
  claim decimal(number)
    == if number < group_limit {
      text_of(digits)[leading_zeros(digits)..]
    } else {
      decimal(number / group_limit) + text_of(digits)
    }

  prove every k in 0..6 { text_of(digits)[k] == '0' + byte_of(digits, k) }

  unfold decimal(number) 6
}
