// A buffer for output. It keeps its room when it's cleared, so that it can be used again.
import ./digits { Piece }

// Call `make_room` before the methods that begin with `put`, which may scribble past their text.
pub type Page { bytes: List<u8> = [], pub readonly size: Size = 0 }

pub spec fn Page.written(self) -> [u8] { @bytes[..min(@size, @bytes.size)] }

pub fn Page.new() -> Page { Page {} }

pub inline fn Page.text(self) -> [u8] { @bytes[..@size] }

pub fn Page.clear(edit self) { @size = 0 }

// Sets aside space to grow into, which takes no memory until it's used.
pub fn Page.reserve(edit self, count: Size) { @bytes.reserve_exact(max(count - @bytes.size, 0)) }

pub inline fn Page.make_room(edit self, count: Size) {
  if @bytes.size - @size < count { @bytes.grow_to(@size + count, 0) }
}

// Lets `write` fill in up to `count` bytes, and keeps as many as it returns.
pub inline fn Page.write_into(edit self, count: Size, write: fn(edit [u8]) -> Size) {
  @make_room(count)
  size = write(edit @bytes[@size..@size + count])
  @size += size
}

pub inline fn Page.put(edit self, text: [u8]) {
  claim @written() == (old self).written() + text

  @bytes[@size..@size + text.size].copy_from(text)
  @size += text.size
}

// Writes `count` spaces, or none if that's negative.
pub inline fn Page.put_spaces(edit self, count: Int) {
  require count <= 16

  @bytes[@size..@size + 16].fill(' ')
  @size += max(count, 0)
}

pub inline fn Page.put_piece<n>(edit self, piece: Piece<n>) {
  @size = digits.put_piece(edit @bytes, @size, piece)
}

pub inline fn Page.put_number(edit self, number: Size) {
  claim @written() == (old self).written() + decimal(number)

  @size = digits.put_number(edit @bytes, @size, number)
}

pub inline fn Page.put_with_commas(edit self, number: Size) {
  claim @written() == (old self).written() + decimal_with_commas(number)

  if number < 1000 { @put_number(number) } else { @put_thousands(number) }
}

fn Page.put_thousands(edit self, number: Size) {
  proved require number >= 1000
  claim @written() == (old self).written() + decimal_with_commas(number)

  proof digits.thousands_split_off(number)
  @put_with_commas(number / 1000)
  @put(",")
  @size = digits.put_last_digits(edit @bytes, @size, number % 1000, 3)
}

pub inline fn Page.put_hundredths(edit self, units: Size) {
  claim @written() == (old self).written() + fixed_point_text(units, 2)

  @put_number(units / 100)
  @put(".")
  @size = digits.put_last_digits(edit @bytes, @size, units % 100, 2)
}
