fn expect_rounded_as_to_fixed(number: F64, places: Places) {
  (units, scale) = (fixed_units(number, places), 10.pow(places))
  expect "{units / scale}.{(units % scale).zero_pad(places)}" == number.to_fixed(places)
}

test "a float is rounded as to_fixed rounds it" (numerator: u32, denominator: u16, places: Places) {
  expect_rounded_as_to_fixed(F64(numerator) / (F64(denominator) + 1.0), places)
}

test "a float that's at or next to a tie" {
  places = each(1..=3)
  for odd in 1..2000 by 2 {
    tie = F64(odd) / F64(2 * 10.pow(places))
    for number in [tie.nextafter(0.0), tie, tie.nextafter(1e9)] {
      expect_rounded_as_to_fixed(number, places)
    }
  }
}

test "thousandths are written with all three places" (units: u32) {
  var out = [u8(0); 64]
  size = put_thousandths_field(edit out, 0, units)
  expect out[..size].utf8() == "{units / 1000}.{(units % 1000).zero_pad(3)},"
}
