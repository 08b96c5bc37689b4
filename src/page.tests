import ./digits { digit_count }
import ./plain { written }

test "a number is written as std writes it" (number: Size, shift: u8) {
  shorter = number >> (shift % 56)
  expect written((edit page) => page.put_number(shorter)) == "{shorter}"
  expect written((edit page) => page.put_with_commas(shorter)) == shorter.with_commas()
  expect digit_count(shorter) == "{shorter}".size
}

test "numbers on either side of each power of ten" {
  number = 10.pow(each(0..13)) - each(0, 1)
  expect written((edit page) => page.put_number(number)) == "{number}"
}
