// The terms of the writers' claims, and the lemmas that prove them. None of this is compiled.
part of digits

pub spec fn Piece.text<n>(self) -> [u8] { @bytes[..@size] }

// Whether `text` has been written from `at` to `end`, and all before it has been left alone.
pub spec fn has_put(earlier: [u8], at: Int, text: [u8], out: [u8], end: Int) -> Bool {
  out.size == earlier.size and 0 <= at <= end <= out.size and out[..end] == earlier[..at] + text
}

pub spec fn three_digits(number: Int) -> [u8] {
  [digit(number / 100), digit(number / 10), digit(number)]
}

// The last digit of a number.
pub spec fn digit(number: Int) -> u8 { u8('0' + number.floor_mod(10)) }

pub proof fn thousands_split_off(number: Int) {
  claim if number >= 1000 {
    decimal(number) == decimal(number / 1000) + three_digits(number % 1000)
  }
}

spec fn spells_thousandths(entry: u64, number: Int) -> Bool {
  u8.wrap(entry) == '.'
    and u8.wrap(entry >> 8) == digit(number / 100)
    and u8.wrap(entry >> 16) == digit(number / 10)
    and u8.wrap(entry >> 24) == digit(number)
    and u8.wrap(entry >> 32) == ','
}
