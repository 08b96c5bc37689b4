// Connects the game to the keyboard and the clock.
import extra/term_ui as ui
import ./game { Game }
import ./motion { Heading, ticks_per_second }
import ./picture

const ticks_per_frame = 3

pub fn show(edit game: Game) {
  ui.with_size((columns, rows) => {
    if columns < picture.columns or rows <= picture.rows {
      ui.text(
        "Paused. The dining room needs {picture.columns} by {picture.rows + 1} cells. q quits."
      )
    } else {
      if ui.every("frame", 1s * ticks_per_frame / ticks_per_second) {
        for _ in 0..ticks_per_frame { game.tick() }
      }

      ui.canvas(height: :fixed(picture.rows), (edit frame) => picture.draw(edit frame, game))
      ui.label("Arrows or w a s d steer, space stops, + and - set the speed, q quits")
    }
  })

  if pressed_heading() is some(heading) { game.steer(heading) }
  if ui.is_pressed(:char(' ')) { game.steer(none) }
  if ui.is_pressed(:char('+')) or ui.is_pressed(:char('=')) { game.speed_up() }
  if ui.is_pressed(:char('-')) { game.slow_down() }
  if ui.is_pressed(:char('q')) { ui.quit() }
}

fn pressed_heading() -> Heading? {
  if ui.is_pressed(:up) or ui.is_pressed(:char('w')) { return :north }
  if ui.is_pressed(:left) or ui.is_pressed(:char('a')) { return :west }
  if ui.is_pressed(:down) or ui.is_pressed(:char('s')) { return :south }
  if ui.is_pressed(:right) or ui.is_pressed(:char('d')) { return :east }
  none
}
