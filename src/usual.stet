// A quick reader for moves in their usual form, such as "northeast 0.25 80" or "wait 1.5". That has
// single spaces, no comment, and a time of under ten seconds. It reads a block of lines side by
// side, one in each lane, and leaves any others to the full parser.
part usual_spec

import masks
import ./motion { Command, Heading, Move, top_speed }

const max_lines = 64

// The lines' ends are looked for in this many bytes at a time.
const step = 64

// A line's first 16 bytes and its last 8 are loaded, however short it is.
const margin = 16

pub type Block {
  pub readonly count: Int where 0 <= it <= max_lines = 0,
  // Where each line begins, and then where the next one does.
  pub readonly starts: [Size; max_lines + step + 1] = [0; max_lines + step + 1],
  // A bit for each line that's usual. The other lines' moves mean nothing.
  pub readonly usual: u64 = 0,
  pub readonly moves: [Move; max_lines] = [Move { command: motion.stop, ticks: 0 }; max_lines],
}

pub fn Block.new() -> Block { Block {} }

// Reads the next few whole lines from `start`. Near the ends of the text, it finds none.
pub simd fn Block.read(edit self, text: [u8], start: Size) {
  claim @starts[0] == start and are_lines(text, @starts, @count)
  claim every line in 0..@count {
    if has_bit(@usual, line) { @is_right(text, line) }
  }

  @find_lines(text, start)
  if @count == 0 { return }

  var firsts = [u64(0); max_lines], seconds = [u64(0); max_lines], lasts = [u64(0); max_lines]
  for line in 0..@count {
    invariant every done in 0..line {
      line_of(firsts[done], seconds[done], lasts[done], @starts[done + 1] - @starts[done] - 1)
        .is_of(@line(text, done))
    }

    head = text[@starts[line]..@starts[line] + margin]
    (firsts[line], seconds[line]) = (head.load_le64(0), head.load_le64(8))
    lasts[line] = text.load_le64(@starts[line + 1] - 9)
    proof loads_are_the_line(
      text,
      @starts[line],
      @starts[line + 1] - 1,
      firsts[line],
      seconds[line],
      lasts[line],
    )
  }

  var easts = [i32(0); max_lines], norths = [i32(0); max_lines]
  var ticks = [u32(0); max_lines], is_usual = [u32(0); max_lines]
  for line in 0..max_lines {
    invariant every done in 0..min(line, @count) {
      is_usual[done] == 0
        or is_right_move(@line(text, done), easts[done], norths[done], ticks[done])
    }

    size = @starts[line + 1] - @starts[line] - 1
    parsed = parse(line_of(firsts[line], seconds[line], lasts[line], size))
    (easts[line], norths[line]) = (i32.wrap(parsed.east), i32.wrap(parsed.north))
    (ticks[line], is_usual[line]) = (parsed.ticks, parsed.usual)
  }

  @usual = masks.bitmask_x64(line => is_usual[line] != 0)
  for line in 0..@count {
    invariant every done in 0..line {
      if is_usual[done] != 0 { @is_right(text, done) }
    }

    command = Command { east: i16(easts[line]), north: i16(norths[line]) }
    @moves[line] = Move { command, ticks: ticks[line] }
  }
}

inline fn line_of(first: u64, second: u64, last: u64, size: Int) -> Line {
  Line {
    head: [low(first), high(first), low(second), high(second)],
    tail: [low(last), high(last)],
    size: u32.wrap(min(size, 255)),
  }
}

inline fn low(bytes: u64) -> u32 { u32.wrap(bytes) }
inline fn high(bytes: u64) -> u32 { u32.wrap(bytes >> 32) }

inline fn Block.find_lines(edit self, text: [u8], start: Size) {
  claim @starts[0] == start and are_lines(text, @starts, @count)

  var at = start, count = 0
  @starts[0] = start
  while count < max_lines and 8 <= at <= text.size - step - margin {
    invariant @starts[0] == start and are_lines(text, @starts, count)
    invariant @starts[count] <= at and has_no_end(text, @starts[count], at)

    var ends = masks.bitmask_x64(k => text[at + k] == '\n')
    found = ends.count_ones()

    // Taking six whether they're there or not saves the processor from guessing how many there are.
    for k in 0..6 {
      invariant @starts[0] == start and ends.count_ones() == max(found - k, 0)

      spec noted = count + min(k, found)
      prove noted + Int(ends != 0) == count + min(k + 1, found)
      @note_end(text, count + k, at, edit ends, proof_only(noted))
    }

    for k in 6..found {
      invariant @starts[0] == start and ends.count_ones() == max(found - k, 0)
      invariant is_partway(text, @starts, count + min(k, found), at, ends)

      @note_end(text, count + k, at, edit ends, proof_only(count + k))
    }

    (count, at) = (count + found, at + step)
  }

  @count = min(count, max_lines)
}

// Takes the first of `ends`, and notes that the line after this one starts there. If there's none,
// it notes something past the `found` lines that are real.
inline fn Block.note_end(
  edit self,
  text: [u8],
  line: Int,
  at: Size,
  edit ends: u64,
  found: ProofOnly<Int>,
) {
  proved require is_partway(text, @starts, found, at, ends)
    and (line == found or (line > found and ends == 0))
  claim @starts[0] == (old @starts)[0] and ends.count_ones() == max((old ends).count_ones() - 1, 0)
  claim is_partway(text, @starts, found + Int(old ends != 0), at, ends)

  @starts[line + 1] = at + masks.first_set_bit(ends) + 1
  ends = masks.clear_first_set_bit(ends)
}

// A line's first 16 bytes and its last 8, four at a time.
type Line { head: [u32; 4], tail: [u32; 2], size: u32 }

// The command's parts are in two's complement, and are 0 if the line isn't usual.
type Parsed { usual: u32, east: u32, north: u32, ticks: u32 }

// A condition as all ones or all zeros.
inline fn all_if(condition: Bool) -> u32 {
  if condition { u32.max_value() } else { 0 }
}

inline fn spells(bytes: u32, text: Str) -> u32 { all_if(bytes == text.bytes.load_le32(0)) }

// The four bytes that begin `skipped` bytes into `first`.
inline fn straddle(first: u32, second: u32, skipped: Int) -> u32 {
  (first >> (8 * skipped)) | (second <<% (32 - 8 * skipped))
}

// XORing with this turns digits into their values.
const zeros: u32 = 0x3030_3030

// What a speed in cm/s is multiplied by to give one axis's mm/s, in 65,536ths.
const straight_part: u32 = 10 << 16
const diagonal_part = u32((Heading.northeast.eastward << 16).ceil_div(1000))

// Everything here is a u32 and nothing branches, so it all stays in one kind of vector. Numbers
// wrap only as bits or in two's complement, or on a line that turns out not to be usual.
inline fn parse(line: Line) -> Parsed {
  claim every text: List<u8> {
    if line.is_of(text) { result.is_right_for(text) }
  }

  (first, second, third) = (line.head[0], line.head[1], line.head[2])
  (north, south, wait) = (spells(first, "nort"), spells(first, "sout"), spells(first, "wait"))
  along = north | south
  across = if along != 0 { straddle(second, third, 1) } else { first }
  (east, west) = (spells(across, "east"), spells(across, "west"))
  diagonal = along & (east | west)

  // Here the eight bytes in `near` and `far` begin with a long word's last letter, or else with a
  // short word's space.
  (near, far) = if diagonal != 0 { (third, line.head[3]) } else { (second, third) }
  space = if along != 0 { near >> 8 } else { near }
  has_word = ((along & all_if(second & 0xff == 'h')) | (~along & (wait | east | west)))
    & all_if(space & 0xff == ' ')

  word_size = 5 + (along & 1) + (diagonal & 4)
  after_word = if along != 0 { straddle(near, far, 2) } else { straddle(near, far, 1) }
  time = read_time(after_word)

  has_return = all_if(line.tail[1] >> 24 == '\r')
  (before, last) = (line.tail[0], line.tail[1])
  ending = if has_return != 0 { straddle(before, last, 3) } else { last }
  left = line.size -% (word_size + time.size + (has_return & 1))
  (has_speed, speed) = read_speed(ending, left)
  usual = has_word & time.is_good & has_speed & (all_if(left == 0) | ~wait)

  part = part_of(speed & usual, diagonal)
  parsed = Parsed {
    usual,
    east: signed(part, east, west),
    north: signed(part, north, south),
    ticks: time.ticks,
  }

  spec reading = Reading {
    word_size: word_size - 1,
    eastward: Int(east != 0) - Int(west != 0),
    northward: Int(north != 0) - Int(south != 0),
    time_size: time.size,
    ticks: time.ticks,
    return_size: has_return & 1,
    left,
    speed,
  }

  prove has_word == 0
    or line.has_word(reading.word_size, reading.eastward, reading.northward) by bits
  prove has_word == 0
    or line.has(
      word_size,
      byte_in(after_word, 0),
      byte_in(after_word, 1),
      byte_in(after_word, 2),
      byte_in(after_word, 3),
    ) by bits
  prove line.ends_with(reading.return_size, ending) by bits
  prove usual == 0
    or (usual == u32.max_value()
      and has_word != 0
      and time.is_good != 0
      and has_speed != 0
      and (left == 0 or wait == 0))
  prove has_word == 0 or wait != 0 or reading.eastward != 0 or reading.northward != 0 by bits
  prove usual == 0 or line.has_speed(reading.return_size, reading.left, reading.speed)
  prove usual == 0 or line.size == word_size + time.size + left + reading.return_size
  prove usual == 0 or part == if word_size == 10 { speed * 7071 / 1000 } else { 10 * speed }
  proof readings_are_right(line, reading, parsed)
  parsed
}

type Time { is_good: u32, size: u32, ticks: u32 }

// Reads the time that these four bytes begin with.
inline fn read_time(bytes: u32) -> Time {
  claim is_mask(result.is_good) and result.size <= 4
  claim result.is_good == 0
    or spells_time(
      byte_in(bytes, 0),
      byte_in(bytes, 1),
      byte_in(bytes, 2),
      byte_in(bytes, 3),
      result.size,
      result.ticks,
    )

  time = zeros ^ bytes
  (whole, tenths, hundredths) = (time & 0xff, (time >> 16) & 0xff, time >> 24)
  has_point = all_if((time >> 8) & 0xff == '.' ^ '0')
  has_hundredths = has_point & all_if(hundredths < 10)
  Time {
    is_good: all_if(whole < 10) & (~has_point | all_if(tenths < 10)),
    size: 1 + (has_point & 2) + (has_hundredths & 1),
    ticks: 100 * whole + 10 * (tenths & has_point) + (hundredths & has_hundredths),
  }
}

// The last `left` of these bytes have to be nothing, or a space and up to three digits. Returns
// whether they are, and the speed in cm/s.
inline fn read_speed(bytes: u32, left: u32) -> (u32, u32) {
  claim is_mask(result.0)
  claim result.0 == 0
    or spells_speed(
      byte_in(bytes, 0),
      byte_in(bytes, 1),
      byte_in(bytes, 2),
      byte_in(bytes, 3),
      left,
      result.1,
    )

  ending = zeros ^ bytes
  spare_bits = Int(((4 -% left) & 3) * 8)
  digits = ending & (u32(0xffff_ff00) <<% spare_bits)
  has_digits = all_if(left -% 2 <= 2)
    & all_if((ending >> spare_bits) & 0xff == ' ' ^ '0')
    & all_if(((digits +% 0x7676_7676) | digits) & 0x8080_8080 == 0)
  typed = 100 * ((digits >> 8) & 0xff) + 10 * ((digits >> 16) & 0xff) + (digits >> 24)
  speed = if left == 0 { motion.walking_speed / 10 } else { typed }
  ((all_if(left == 0) | has_digits) & all_if(speed -% 1 < top_speed / 10), speed)
}

// One axis's share of a speed in cm/s, in mm/s.
inline fn part_of(speed: u32, diagonal: u32) -> u32 {
  claim if speed <= top_speed / 10 {
    result == if diagonal != 0 { speed * 7071 / 1000 } else { 10 * speed }
  }

  (speed *% (if diagonal != 0 { diagonal_part } else { straight_part })) >> 16
}

inline fn signed(part: u32, ahead: u32, behind: u32) -> u32 {
  claim if is_mask(ahead) and is_mask(behind) and part <= top_speed {
    i32.wrap(result) == (Int(ahead != 0) - Int(behind != 0)) * part
  }

  (part & ahead) -% (part & behind)
}
