// A quick reader for moves in their usual form, such as "northeast 0.25 80" or "wait 1.5". That has
// single spaces, no comment, and at most eight bytes after its first word. It reads a block of
// lines side by side, one in each lane, and leaves any others to the full parser.
import masks
import ./motion { Command, Heading, Move, top_speed }

const max_lines = 64

// The lines' ends are looked for in this many bytes at a time.
const step = 64

// A line's first 13 bytes and its last 8 are loaded, however short it is.
const margin = 16

pub type Block {
  pub readonly count: Int where 0 <= it <= max_lines = 0,
  // Where each line begins, and then where the next one does.
  pub readonly starts: [Size; max_lines + step + 1] = [0; max_lines + step + 1],
  // A bit for each line that's usual. The other lines' moves mean nothing.
  pub readonly usual: u64 = 0,
  pub readonly moves: [Move; max_lines] = [Move { command: motion.stop, ticks: 0 }; max_lines],
}

pub fn Block.new() -> Block { Block {} }

// Reads the next few whole lines from `start`. Near the ends of the text, it finds none.
pub simd fn Block.read(edit self, text: [u8], start: Size) {
  @find_lines(text, start)
  if @count == 0 { return }

  var firsts = [u64(0); max_lines], seconds = [u64(0); max_lines], lasts = [u64(0); max_lines]
  for line in 0..@count {
    head = text[@starts[line]..@starts[line] + margin]
    (firsts[line], seconds[line]) = (head.load_le64(0), head.load_le64(5))
    lasts[line] = text.load_le64(@starts[line + 1] - 9)
  }

  var parsed = [u64(0); max_lines]
  for line in 0..max_lines {
    size = u64(@starts[line + 1]) -% u64(@starts[line]) -% 1
    parsed[line] = parse(firsts[line], seconds[line], lasts[line], size)
  }

  @usual = masks.bitmask_x64(line => parsed[line] != 0)
  for line in 0..@count {
    command = Command { east: i16.wrap(parsed[line]), north: i16.wrap(parsed[line] >> 16) }
    @moves[line] = Move { command, ticks: u32(parsed[line] >> 32) }
  }
}

inline fn Block.find_lines(edit self, text: [u8], start: Size) {
  var at = start, count = 0
  @starts[0] = start
  while count < max_lines and 8 <= at <= text.size - step - margin {
    var ends = masks.bitmask_x64(k => text[at + k] == '\n')
    found = ends.count_ones()

    // Taking six whether they're there or not saves the processor from guessing how many there are.
    for k in 0..6 { @starts[count + k + 1] = at + take_first(edit ends) + 1 }
    for k in 6..found { @starts[count + k + 1] = at + take_first(edit ends) + 1 }
    (count, at) = (count + found, at + step)
  }

  @count = min(count, max_lines)
}

inline fn take_first(edit mask: u64) -> Int {
  first = masks.first_set_bit(mask)
  mask = masks.clear_first_set_bit(mask)
  first
}

// From here on, everything is a u64 and nothing branches, so it all stays in one kind of vector. A
// condition is all ones or all zeros. The numbers wrap only on lines that turn out not to be usual.
inline fn all_if(condition: Bool) -> u64 {
  if condition { u64.max_value() } else { 0 }
}

fn packed(word: Str) -> u64 { word.bytes.load_le64_padded() }

const east_word = packed("east ")
const west_word = packed("west ")
const wait_word = packed("wait ")
const north_word = packed("north")
const south_word = packed("south")
const five_bytes: u64 = 0xff_ffff_ffff

// What a speed in cm/s is multiplied by to give one axis's mm/s, in 65,536ths.
const straight_part: u64 = 10 << 16
const diagonal_part = u64((Heading.northeast.eastward << 16).ceil_div(1000))

// Takes the eight bytes at a line's start, at its sixth byte and at its end. Returns the command's
// two parts and then the ticks, from the low bits up, or 0 if the line isn't usual.
inline fn parse(first: u64, second: u64, last: u64, size: u64) -> u64 {
  (one, two) = (first & five_bytes, second & five_bytes)
  (north, south) = (all_if(one == north_word), all_if(one == south_word))
  (wait, along) = (all_if(one == wait_word), north | south)
  across = (two & along) | (one & ~along)
  (east, west) = (all_if(across == east_word), all_if(across == west_word))
  diagonal = along & (east | west)
  var usual = wait | east | west | (along & all_if(second & 0xff == ' '))

  has_return = last >> 56 == '\r'
  ending = if has_return { last <<% 8 } else { last }
  word_size = 5 + (along & 1) + (diagonal & 4)
  unused = word_size + 8 -% size
  usual &= all_if(unused < (if has_return { 7 } else { 8 })) & all_if((ending >> 56) ^ '0' < 10)
  var rest = Rest { bytes: ~(ending ^ zeros) >> Int(((unused +% u64(has_return)) & 7) * 8) }

  var seconds: u64 = 0, tenths: u64 = 0, hundredths: u64 = 0, typed: u64 = 0
  usual &= rest.take_digit(edit seconds)
  _ = rest.take_digit(edit seconds)
  has_point = rest.skip('.')
  usual &= ~(has_point ^ rest.take_digit(edit tenths))
  _ = rest.take_digit(edit hundredths)
  has_speed = rest.skip(' ')
  _ = rest.take_digit(edit typed)
  _ = rest.take_digit(edit typed)
  _ = rest.take_digit(edit typed)

  // Without a space before them, those digits are more decimals, which have to be zeros.
  speed = typed | (~has_speed & (motion.walking_speed / 10))
  usual &= all_if(rest.bytes == 0) & (has_speed | all_if(typed == 0)) & ~(has_speed & wait)
  usual &= all_if(speed -% 1 < top_speed / 10)

  part = ((speed & 127) * (if diagonal != 0 { diagonal_part } else { straight_part })) >> 16
  eastward = ((part & east) -% (part & west)) & 0xffff
  northward = ((part & north) -% (part & south)) & 0xffff
  ticks = ten_times(ten_times(seconds) +% tenths) +% hundredths
  usual & (eastward | (northward << 16) | (ticks <<% 32))
}

const zeros = packed("00000000")

// What's left of a line, from the low byte up. Each byte is XORed with '0' and inverted, so that
// the zeros after the end aren't taken for anything.
type Rest { bytes: u64 }

inline fn Rest.skip(edit self, byte: u8) -> u64 {
  is_there = @bytes & 0xff == u64(~(byte ^ '0'))
  @bytes = if is_there { @bytes >> 8 } else { @bytes }
  all_if(is_there)
}

inline fn Rest.take_digit(edit self, edit number: u64) -> u64 {
  value = ~@bytes & 0xff
  @bytes = if value < 10 { @bytes >> 8 } else { @bytes }
  number = if value < 10 { ten_times(number) +% value } else { number }
  all_if(value < 10)
}

inline fn ten_times(number: u64) -> u64 { (number <<% 3) +% (number <<% 1) }
