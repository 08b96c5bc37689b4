fn written(write: fn(edit Page)) -> Text {
  var page = Page()
  page.make_room(64)
  write(edit page)
  page.text().utf8_lossy()
}

test "a number is written as std writes it" (number: Size, shift: u8) {
  shorter = number >> (shift % 56)
  expect written((edit page) => page.put_number(shorter)) == "{shorter}"
  expect written((edit page) => page.put_with_commas(shorter)) == shorter.with_commas()
  expect digit_count(shorter) == "{shorter}".size
}

test "numbers on either side of each power of ten" {
  number = 10.pow(each(0..13)) - each(0, 1)
  expect written((edit page) => page.put_number(number)) == "{number}"
}

fn fixed(number: F64, places: Places) -> Text {
  written((edit page) => page.put_decimal(fixed_units(number, places), places))
}

test "a float is rounded as to_fixed rounds it" (numerator: u32, denominator: u16, places: Places) {
  number = F64(numerator) / (F64(denominator) + 1.0)
  expect fixed(number, places) == number.to_fixed(places)
}

test "a float that's at or next to a tie" {
  places = each(1..=3)
  for odd in 1..2000 by 2 {
    tie = F64(odd) / F64(2 * scales[places])
    for number in [tie.nextafter(0.0), tie, tie.nextafter(1e9)] {
      expect fixed(number, places) == number.to_fixed(places)
    }
  }
}
