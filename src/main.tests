// These tests run the real main on a simulated machine.
import extra/tui
import server/scenarios { HostProcess, becomes_true, run_command, start_command, write_file }

fn screen(app: HostProcess) -> Text {
  var pane = tui.Pane.new(80, 24, 0)
  _ = pane.push(app.terminal_output().bytes)
  pane.frame(0).text()
}

// Types the keys, and waits for the screen to show the text.
fn press(app: HostProcess, keys: Str, expected: Str) {
  app.type_text(keys)
  expect becomes_true(1s, () => screen(app).contains(expected))
}

test "a file is shown until Ctrl-Q" with scenarios {
  scenarios.run(main, autostart: false, () => {
    write_file("guide.txt", "Apply online.")
    app = start_command("guide.txt", has_terminal: true)
    press(app, "", "Apply online.")
    app.type_text("\x11")
    expect app.wait_for_exit(1s) == 0
  })
}

test "it says so if there's no terminal" with scenarios {
  scenarios.run(main, autostart: false, () => {
    write_file("guide.txt", "Apply online.")
    result = run_command("guide.txt")
    expect result.exit_code == 1 and result.stderr.contains("can't use the terminal")
  })
}
