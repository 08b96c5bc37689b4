// Runs `play` in a simulated terminal.
import tasks
import extra/tui
import server/scenarios { HostProcess, becomes_true, run_command, start_command }
import ./main { with_tool }

fn screen(process: HostProcess) -> Text {
  var pane = tui.Pane.new(80, 24, 0)
  _ = pane.push(process.terminal_output().bytes)
  pane.frame(0).text()
}

test "play drives the robots, and prints the totals on quitting" with scenarios {
  with_tool(() => {
    process = start_command("play", has_terminal: true)
    expect becomes_true(1s, () => screen(process).contains("Drive up to table"))
    process.type_text("d")

    // The east wall is 10.75 s away, and the shaper adds a period.
    _ = tasks.sleep(12s)
    shown = screen(process)
    expect shown.contains("raw     10.75 s") and shown.contains("shaped  11.29 s")
    process.type_text("q")
    expect process.wait_for_exit(1s) == 0
    expect process.terminal_output().contains("In all: 1 trip")
  })
}

test "play uses the bowl and the tuning that I chose" with scenarios {
  with_tool(() => {
    process = start_command("play --bowl cup --tuning 200", has_terminal: true)
    expect becomes_true(1s, () => screen(process).contains("raw  318.1 mL left"))
    process.type_text("d")
    _ = tasks.sleep(12s)
    shown = screen(process)
    expect shown.contains("raw     10.75 s") and shown.contains("shaped  11.39 s")
  })
}

test "play needs a terminal" with scenarios {
  with_tool(() => {
    result = run_command("play")
    expect result.exit_code == 2 and result.stderr.starts_with("soup: can't play: ")
  })
}
