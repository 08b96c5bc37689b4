// Draws the game on a frame of character cells.
import extra/tui { Color, Frame, Style }
import ./bowl { Soup, Wave }
import ./chart
import ./game { Game, Trail }
import ./motion { Position, millimeter }
import ./report { Tally }
import ./room { Table }
import ./trip { Robot }

pub const columns = 80
pub const rows = 23

// A cell is about twice as tall as it's wide. These are in mm.
const cell_width = 150
const cell_depth = 300

const floor_columns = room.width / cell_width
const floor_rows = room.depth / cell_depth

// The cells inside a bowl.
const bowl_columns = 11
const bowl_rows = 4

const plain = Style {}
const dim = Style { dim: true }
const soup_style = Style { color: :numbered(208) }
const spill_style = Style { color: :red, bold: true }

table Side | color: Color | mark: Str | puddle: Str | line: Int {
  raw      | :magenta     | "R"       | "~"         | 0
  shaped   | :cyan        | "S"       | "*"         | 1
}

fn Side.style(self) -> Style { Style { color: @color, bold: true } }

pub fn draw(edit frame: Frame, game: Game) {
  frame.put(0, 0, "Steady Soup", Style { ..soup_style, bold: true })
  frame.append("  {status(game)}", plain)
  draw_room(edit frame, game)
  draw_side(edit frame, :raw, game.trip.raw, game.raw, game.totals.raw, game.trip.ticks)
  draw_side(edit frame, :shaped, game.trip.shaped, game.shaped, game.totals.shaped, game.trip.ticks)
  draw_robots(edit frame, game)

  joystick = if game.heading is some(heading) { heading.name } else { "released" }
  frame.put(0, rows - 1, "Joystick {joystick}, {game.speed / 10} cm/s", dim)
}

fn status(game: Game) -> Text {
  if game.served is some(number) {
    "Table {number} is served. Now table {game.order} wants soup."
  } else if game.is_at_table() and game.heading is none {
    "Waiting for the soup to settle..."
  } else {
    "Drive up to table {game.order}, and stop."
  }
}

// The floor begins inside its border, below the status line.
fn cell_of(position: Position) -> (Int, Int) {
  column = position.east / (cell_width * millimeter)
  row_from_south = position.north / (cell_depth * millimeter)
  (1 + column, 1 + floor_rows - row_from_south)
}

fn draw_box(edit frame: Frame, corner: (Int, Int), width: Size, height: Size, style: Style) {
  (left, top) = corner
  frame.put(left, top, "╭{"─".repeat(width)}╮", style)
  for row in 1..=height { frame.put(left, top + row, "│{" ".repeat(width)}│", style) }
  frame.put(left, top + height + 1, "╰{"─".repeat(width)}╯", style)
}

fn draw_room(edit frame: Frame, game: Game) {
  draw_box(edit frame, (0, 1), floor_columns, floor_rows, dim)
  (_, hatch) = cell_of(room.kitchen.position())
  for i, letter in "KITCHEN".char_list() { frame.put(0, hatch - 3 + i, "{letter}", plain) }
  for number in room.tables {
    draw_table(edit frame, number, is_waiting: number == game.order)
  }
}

fn draw_table(edit frame: Frame, number: Table, is_waiting: Bool) {
  top = room.top_of(number)
  (left, row) = cell_of(room.Point { east: top.west, north: top.north - 1 }.position())
  width = (top.east - top.west) / cell_width
  style = if is_waiting { Style { color: :green, bold: true } } else { dim }
  draw_box(edit frame, (left, row), width - 2, (top.north - top.south) / cell_depth - 2, style)
  frame.put(left + 2, row + 1, if is_waiting { ">{number}<" } else { " {number}" }, style)
}

fn draw_mark(edit frame: Frame, position: Position, mark: Str, style: Style) {
  (column, row) = cell_of(position)
  frame.put(column, row, mark, style)
}

fn draw_robots(edit frame: Frame, game: Game) {
  (raw, shaped) = (game.trip.raw.position, game.trip.shaped.position)
  if cell_of(raw) == cell_of(shaped) {
    draw_mark(edit frame, raw, "@", Style { bold: true, reverse: true })
  } else {
    draw_mark(edit frame, raw, Side.raw.mark, Style { ..Side.raw.style(), reverse: true })
    draw_mark(edit frame, shaped, Side.shaped.mark, Style { ..Side.shaped.style(), reverse: true })
  }
}

// Draws one robot's puddles, bowl and results.
fn draw_side(edit frame: Frame, side: Side, robot: Robot, trail: Trail, tally: Tally, now: Int) {
  for puddle in trail.puddles {
    draw_mark(edit frame, puddle.position(), side.puddle, Style { color: side.color })
  }

  soup = robot.soup
  (left, top) = (floor_columns + 4, 1 + 9 * side.line)
  frame.put(left, top, side.name, side.style())
  frame.append("  {report.milliliters(soup.served - soup.lost)} left", plain)
  draw_bowl(edit frame, (left, top + 1), soup, soup.east, "west   east")
  draw_bowl(edit frame, (left + bowl_columns + 4, top + 1), soup, soup.north, "south north")

  row = floor_rows + 3 + 2 * side.line
  time = report.seconds(if robot.is_moving() { now } else { robot.travel_ticks })
  frame.put(0, row, side.name.pad_end(8), side.style())
  frame.append("{time}, {report.milliliters(soup.lost)} lost", plain)
  frame.append("  (on finished trips: {report.milliliters(tally.lost)})", dim)
  for i, bar in trail.waves.bars {
    style = if bar == chart.spill_mark { spill_style } else { soup_style }
    frame.put(8 + i, row + 1, "{chart.symbol(bar)}", style)
  }
}

// Draws a slice through the bowl along one axis, with one row above the rim for what goes over.
fn draw_bowl(edit frame: Frame, corner: (Int, Int), soup: Soup, wave: Wave, label: Str) {
  (left, top) = corner
  for row in 1..=bowl_rows {
    frame.put(left, top + row, "│{" ".repeat(bowl_columns)}│", plain)
  }

  frame.put(left, top + bowl_rows + 1, "╰{"─".repeat(bowl_columns)}╯", plain)
  frame.put(left + 1, top + bowl_rows + 2, label, dim)
  if soup.is_gone() { return }

  wall = soup.bowl.depth + soup.bowl.rim
  for column in 0..bowl_columns {
    across = 2.0 * F64(column) / F64(bowl_columns - 1) - 1.0
    surface = wall - soup.headroom + wave.height * across
    eighths = (surface / wall * F64(8 * bowl_rows)).round().to_int_clamped(0, 8 * (bowl_rows + 1))
    for level in 0..=bowl_rows {
      block = chart.blocks[(eighths - 8 * level).clamp(0, 8)]
      style = if level == bowl_rows { spill_style } else { soup_style }
      frame.put(left + 1 + column, top + bowl_rows - level, "{block}", style)
    }
  }
}
