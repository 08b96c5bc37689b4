// Writes numbers from tables, several bytes at a time. Each `put` function takes the place to write
// at, and returns the end of what it wrote. It may scribble up to 32 bytes past that.
part digits_spec

// A piece of text that's copied in one go.
pub type Piece<n> { bytes: [u8; n], size: u8 } where size <= n

pub fn Piece.new<n>(text: [u8]) -> Piece<n> {
  claim result.text() == text

  var bytes = [u8(0); n]
  bytes[..text.size].copy_from(text)
  Piece { bytes, size: u8(text.size) }
}

// This scribbles as far as `at + n`.
pub inline fn put_piece<n>(edit out: [u8], at: Size, piece: Piece<n>) -> Size {
  claim has_put(old out, at, piece.text(), out, result)

  out[at..at + n].copy_from(piece.bytes)
  at + piece.size
}

// An array's size is known as the program is built, so indexing one seldom needs a guard.
pub fn tabulate<T: Plain, n>(entry: fn(Int) -> T) -> [T; n] {
  var entries = [entry(0); n]
  for at in 1..n { entries[at] = entry(at) }
  entries
}

// The text of each number below 1,000.
type Tables {
  plain: [Piece<4>; 1000],
  // As three digits, between a point and a comma.
  thousandths: [u64; 1000],
}
  claim every number in 0..1000 { @plain[number].text() == decimal(number) }
  claim every number in 0..1000 { spells_thousandths(@thousandths[number], number) }

fn Tables.new() -> Tables {
  var plain = [Piece<4>(""); 1000], thousandths = [u64(0); 1000]
  for number in 0..1000 {
    plain[number] = Piece("{number}")
    thousandths[number] = thousandths_entry(number)
  }

  Tables { plain, thousandths }
}

fn thousandths_entry(number: Int) -> u64 {
  require 0 <= number < 1000
  claim spells_thousandths(result, number)

  (hundreds, tens, ones) =
    (u8('0' + number / 100), u8('0' + number / 10 % 10), u8('0' + number % 10))
  [u8('.'), hundreds, tens, ones, ',', 0, 0, 0].load_le64(0)
}

const tables = Tables()

// Writes the last `count` of a small number's three digits.
pub inline fn put_last_digits(edit out: [u8], at: Size, number: Int, count: Int) -> Size {
  proved require 0 <= number < 1000 and 2 <= count <= 3
  claim has_put(old out, at, three_digits(number)[3 - count..], out, result)

  out.store_le32(at, u32.wrap(tables.thousandths[number] >> (32 - 8 * count)))
  at + count
}

pub inline fn put_number(edit out: [u8], at: Size, number: Size) -> Size {
  claim has_put(old out, at, decimal(number), out, result)

  proof thousands_split_off(number)
  if number < 1000 { return put_piece(edit out, at, tables.plain[number]) }
  if number < 1_000_000 {
    end = put_piece(edit out, at, tables.plain[number / 1000])
    return put_last_digits(edit out, end, number % 1000, 3)
  }

  put_piece(edit out, at, large_number(number))
}

fn large_number(number: Size) -> Piece<24> {
  proved require number >= 1000
  claim result.text() == decimal(number)

  proof thousands_split_off(number)
  var bytes = [u8(0); 24]
  thousands = put_number(edit bytes, 0, number / 1000)
  size = put_last_digits(edit bytes, thousands, number % 1000, 3)
  Piece { bytes, size: u8(size) }
}

pub inline fn digit_count(number: Size) -> Int {
  if number < 1000 { tables.plain[number].size } else { u64(number).ilog10() + 1 }
}

// Writes a count of thousandths as a decimal, and then a comma.
pub inline fn put_thousandths_field(edit out: [u8], at: Size, units: u32) -> Size {
  claim has_put(
    old out,
    at,
    decimal(units / 1000) + "." + three_digits(units % 1000) + ",",
    out,
    result,
  )

  end = put_number(edit out, at, units / 1000)
  out.store_le64(end, tables.thousandths[units % 1000])
  end + 5
}

pub type Places = Int where 1 <= it <= 3

// The digits of `number.to_fixed(places)`, without their point. The number can't be negative.
pub inline fn fixed_units(number: F64, places: Places) -> Size {
  scaled = number * [20.0, 200.0, 2000.0][places - 1]
  halves = scaled.to_int(0, 1 << 52) else panic("nothing is that large")

  // The product's own rounding can only mislead if it lands on a tie.
  if F64(halves) == scaled and halves % 2 == 1 { return units_at_tie(number, places) }
  (halves + 1) / 2
}

fn units_at_tie(number: F64, places: Places) -> Size {
  number.to_fixed(places).replace(".", "").to_int() else panic("to_fixed writes digits")
}
