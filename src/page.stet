// A buffer for output. It writes numbers from tables, several bytes at a time, and so it may
// scribble a little past the end of its text.
import arrays

// A piece of text that's copied in one go. It has at most `n` bytes.
pub type Piece<n> { bytes: [u8; n], size: u8 }

pub fn Piece.new<n>(text: [u8]) -> Piece<n> {
  var bytes = [u8(0); n]
  bytes[..text.size].copy_from(text)
  Piece { bytes, size: u8(text.size) }
}

// Each number below 1,000 as three digits, and in the last byte, how many of them are needed.
const triples: [u32; 1000] =
  arrays.filled_by(n => { concat([n.zero_pad(3), [u8("{n}".size)]]).load_le32(0) })

// Call `make_room` before the methods that begin with `put`.
pub type Page { bytes: List<u8> = [], pub readonly size: Size = 0 }

pub fn Page.new() -> Page { Page {} }

pub inline fn Page.text(self) -> [u8] { @bytes[..@size] }

pub fn Page.clear(edit self) { @size = 0 }

pub inline fn Page.make_room(edit self, count: Size) {
  if @bytes.size - @size < count { @bytes.grow_to(@size + count + @size / 4, 0) }
}

pub inline fn Page.put_byte(edit self, byte: u8) {
  @bytes[@size] = byte
  @size += 1
}

pub inline fn Page.put(edit self, text: [u8]) {
  @bytes[@size..@size + text.size].copy_from(text)
  @size += text.size
}

// Writes `count` spaces, or none if that's negative.
pub inline fn Page.put_spaces(edit self, count: Int) {
  require count <= 16

  @bytes[@size..@size + 16].fill(' ')
  @size += max(count, 0)
}

pub inline fn Page.put_piece<n>(edit self, piece: Piece<n>) {
  @bytes[@size..@size + n].copy_from(piece.bytes)
  @size += piece.size
}

// Writes `piece(0)`, `piece(1)` and so on.
pub inline fn Page.put_pieces<n>(edit self, count: Size, piece: fn(Int) -> Piece<n>) {
  var end = @size
  for at in 0..count {
    next = piece(at)
    @bytes[end..end + n].copy_from(next.bytes)
    end += next.size
  }

  @size = end
}

pub inline fn Page.take_back(edit self, count: Size) { @size -= count }

// Writes the last `count` of a number's three digits.
inline fn Page.put_digits(edit self, number: Int, count: Int) {
  require 0 <= number < 1000, 0 <= count <= 3

  @bytes.store_le32(@size, triples[number] >> (24 - 8 * count))
  @size += count
}

inline fn Page.put_small(edit self, number: Int) { @put_digits(number, Int(triples[number] >> 24)) }

pub inline fn Page.put_number(edit self, number: Size) {
  if number < 1000 {
    @put_small(number)
  } else if number < 1_000_000 {
    @put_small(number / 1000)
    @put_digits(number % 1000, 3)
  } else if number < 1_000_000_000 {
    @put_small(number / 1_000_000)
    @put_digits(number / 1000 % 1000, 3)
    @put_digits(number % 1000, 3)
  } else {
    @put("{number}")
  }
}

pub inline fn Page.put_with_commas(edit self, number: Size) {
  if number < 1000 { @put_small(number) } else { @put_thousands(number) }
}

fn Page.put_thousands(edit self, number: Size) {
  @put_with_commas(number / 1000)
  @put_byte(',')
  @put_digits(number % 1000, 3)
}

pub inline fn digit_count(number: Size) -> Int {
  if number < 1000 { Int(triples[number] >> 24) } else { u64(number).ilog10() + 1 }
}

// Writes a count of tenths, hundredths or thousandths as a decimal.
pub inline fn Page.put_decimal(edit self, units: Size, places: Places) {
  @put_number(units / scales[places])
  @put_byte('.')
  @put_digits(units % scales[places], places)
}

pub type Places = Int where 1 <= it <= 3

const scales = [1, 10, 100, 1000]

// The digits of `number.to_fixed(places)`, without their point. The number can't be negative.
pub inline fn fixed_units(number: F64, places: Places) -> Size {
  scaled = number * F64(2 * scales[places])
  halves = scaled.to_int(0, 1 << 52) else panic("nothing is that large")

  // The product's own rounding can only mislead if it lands on a tie.
  if F64(halves) == scaled and halves % 2 == 1 { return units_at_tie(number, places) }
  (halves + 1) / 2
}

fn units_at_tie(number: F64, places: Places) -> Size {
  number.to_fixed(places).replace(".", "").to_int() else panic("to_fixed writes digits")
}
