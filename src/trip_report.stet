// Writes the report on one trip. Its columns have the usual widths of the totals', but never
// widen, so a figure that's too long pushes the rest of its row to the right.
import ./best { Limits }
import ./chart { Bars }
import ./digits { Piece, digit_count, fixed_units, put_piece }
import ./motion { Position, millimeter, ticks_per_second }
import ./outcome { Outcome, Score }
import ./page { Page }
import ./report
import ./slowing { Limit }
import ./tour { Route }

// This is more than any report takes, with what's scribbled after it.
const max_report_size = 1024

const headings: Piece<64> =
  Piece("\n" + report.row("", "travel time", "soup lost", "slosh left").trim_end())

// A number is padded to its column's width, less what's written after it.
const widths = report.Widths {}
const seconds_width = widths.time - " s".size
const whole_milliliters_width = widths.lost - ".0 mL".size
const millimeters_width = widths.last - " mm".size

// Ticks are written as hundredths of a second.
claim ticks_per_second == 100

// The trip has to have started at the origin. `route` says where it went, if that's known.
// `limits` adds a last column.
pub fn write(
  edit page: Page,
  number: Size,
  route: Route?,
  outcome: Outcome,
  limits: Limits? = none,
) {
  page.make_room(max_report_size)
  page.put("\nTrip ")
  page.put_number(number)
  if route is some(known) { put_route(edit page, known) }
  page.put(": both robots stop ")
  put_displacement(edit page, outcome.position)
  page.put_piece(headings)
  if limits is not none { put_last_column(edit page, "speed limit") }
  page.put("\n  raw    ")
  put_score(edit page, outcome.raw)
  if limits is some(own) { put_limit(edit page, own.raw) }
  page.put("\n  shaped ")
  put_score(edit page, outcome.shaped)
  if limits is some(own) { put_limit(edit page, own.shaped) }
  page.put("\n  raw    |")
  put_bars(edit page, outcome.raw_bars)
  page.put("|\n  shaped |")
  put_bars(edit page, outcome.shaped_bars)
  page.put("|\n")
}

inline fn put_route(edit page: Page, route: Route) {
  if route.from is some(number) {
    page.put(", table ")
    page.put_number(number)
  } else {
    page.put(", kitchen")
  }

  page.put(" to table ")
  page.put_number(route.to)
}

const east_or_west: [Piece<16>; 2] = [Piece(" m east and "), Piece(" m west and ")]
const north_or_south: [Piece<16>; 2] = [Piece(" m north"), Piece(" m south")]

inline fn put_displacement(edit page: Page, to: Position) {
  put_distance(edit page, to.east, east_or_west)
  put_distance(edit page, to.north, north_or_south)
}

inline fn put_distance(edit page: Page, units: Int, directions: [Piece<16>; 2]) {
  page.put_hundredths(fixed_units((F64(units) / F64(1000 * millimeter)).abs(), 2))
  page.put_piece(directions[Int(units < 0)])
}

inline fn put_score(edit page: Page, score: Score) {
  put_column(edit page, score.travel_ticks, seconds_width)
  page.put(" s ")

  // This rounds up, so that a few drops never show as nothing.
  tenths = score.lost.ceil_div(100)
  count = digit_count(tenths / 10)
  commas = (count - 1) / 3
  page.put_spaces(whole_milliliters_width - count - commas)
  page.put_with_commas(tenths / 10)
  page.put(".")
  page.put_number(tenths % 10)
  page.put(" mL ")

  if score.slosh_left is some(slosh) {
    put_column(edit page, slosh, millimeters_width)
    page.put(" mm")
  } else {
    page.put_spaces(widths.last - "no soup".size)
    page.put("no soup")
  }
}

fn put_limit(edit page: Page, limit: Limit?) {
  put_last_column(edit page, if limit is some(known) { "{known} cm/s" } else { "none" })
}

fn put_last_column(edit page: Page, text: Str) { page.put(" {text.pad_start(12)}") }

inline fn put_column(edit page: Page, hundredths: Size, width: Int) {
  page.put_spaces(width - ".00".size - digit_count(hundredths / 100))
  page.put_hundredths(hundredths)
}

const bar_kinds = chart.empty_mark + 1

// The text of each pair of bars.
const pairs: [Piece<8>; bar_kinds * bar_kinds] = digits.tabulate(both => {
  Piece("{chart.symbol(u8(both / bar_kinds))}{chart.symbol(u8(both % bar_kinds))}")
})

// It writes the whole row, and takes back the spaces that are past its end.
inline fn put_bars(edit page: Page, bars: Bars) {
  page.write_into(4 * chart.max_bars, (edit room) => {
    var at: Size = 0
    for pair in 0..chart.max_bars / 2 {
      at = put_piece(
        edit room,
        at,
        pairs[Int(bars.all[2 * pair]) * bar_kinds + bars.all[2 * pair + 1]],
      )
    }

    at - (chart.max_bars - bars.size)
  })
}
