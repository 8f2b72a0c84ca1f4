// Runs two copies of the real main at once, on one simulated machine.
import extra/tui
import server/scenarios { HostProcess, becomes_true, read_file, start_command }
import ./main

// Types the keys, and waits for the screen to show the text.
fn press(running: HostProcess, keys: Str, expected: Str) {
  running.type_text(keys)
  expect becomes_true(2s, () => {
    var pane = tui.Pane.new(80, 24, 0)
    _ = pane.push(running.terminal_output().bytes)
    pane.frame(0).text().contains(expected)
  })
}

test "work outlasts a kill, and a second copy doesn't write over it" with scenarios {
  scenarios.run(main.main, autostart: false, () => {
    first = start_command("mine.json", has_terminal: true)
    second = start_command("mine.json", has_terminal: true)
    press(second, "", "40.00")
    press(first, "++", "42.00")
    expect becomes_true(2s, () => read_file("mine.json") is not none)
    first.signal(:kill)

    press(second, "-", "Not saved")
    second.type_text("q")
    expect second.wait_for_exit(2s) == 1
    press(start_command("mine.json", has_terminal: true), "", "42.00")
  })
}
