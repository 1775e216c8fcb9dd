// These tests run the real main on a simulated machine.
import extra/tui
import server/scenarios {
  HostProcess, becomes_true, read_file, run_command, set_disk_fault, start_command, write_file,
}
import ./keystrokes { ctrl, enter, tab }

fn screen(app: HostProcess) -> Text {
  var pane = tui.Pane.new(80, 24, 0)
  _ = pane.push(app.terminal_output().bytes)
  pane.frame(0).text()
}

// Types the keys, and waits for the screen to show the text.
fn press(app: HostProcess, keys: Str, expected: Str) {
  app.type_text(keys)
  expect becomes_true(1s, () => screen(app).contains(expected))
}

const discard = ctrl('n')
const dismiss = ctrl('d')
const next_dismissed = ctrl('e')
const quit = ctrl('q')
const rewrap = ctrl('l')
const save = ctrl('s')
const simplify = ctrl('r')

test "README.md's first session runs as it's shown" with scenarios {
  scenarios.run(main, autostart: false, () => {
    write_file("guide.txt", "You must obtain a licence. Your form is checked by the council.\n")
    editor = start_command("guide.txt", has_terminal: true)
    press(editor, "", "0 long, 1 jargon, 1 passive")
    press(editor, "{tab}{simplify}{tab}{dismiss}The form matters most here{enter}{save}", "Saved.")
    editor.type_text(quit)
    expect editor.wait_for_exit(1s) == 0
    expect read_file("guide.txt")
      == "You must get a licence. Your form is checked by the council.\n"
    expect read_file("guide.txt.report.txt") is some(report) and report.ends_with("""
      Open warnings
        Long sentence               0    0       0
        Jargon                      1    0      -1
        Likely passive              1    0      -1
      Dismissed warnings            0    1      +1

      Each sentence's length
      First draft: 5, 7
      Now: 5, 7

      Open warnings
      None.

      Dismissed warnings
      Line 1: Likely passive: “is checked”
        Sentence: Your form is checked by the council.
        Reason: The form matters most here

      """)
  })
}

test "a session's text, report and reasons are saved, and the next one picks them up"
    with scenarios {
  scenarios.run(main, autostart: false, () => {
    write_file("guide.txt", "Obtain a form. It is sent by post.")
    first = start_command("guide.txt", has_terminal: true)
    press(first, "", "Try “get”.")
    press(first, "{simplify}{tab}{dismiss}Many offices send it{enter}", "1 dismissed")
    first.type_text("{quit}{save}")
    expect first.wait_for_exit(1s) == 0
    expect read_file("guide.txt") == "Get a form. It is sent by post."
    expect read_file("guide.txt.report.txt") is some(report)
      and report.contains("Reason: Many offices send it")

    second = start_command("guide.txt", has_terminal: true)
    press(second, next_dismissed, "Dismissed because: Many offices send it")
    second.type_text(quit)
    expect second.wait_for_exit(1s) == 0
  })
}

test "Ctrl-L rewraps a paragraph, which is saved with the file's own line endings" with scenarios {
  scenarios.run(main, autostart: false, () => {
    line = "{"word ".repeat(13)}and see"
    write_file("guide.txt", "{line} it\r\nnow.\r\n")
    editor = start_command("guide.txt", has_terminal: true)
    press(editor, rewrap, "it now.")
    editor.type_text("{quit}{save}")
    expect editor.wait_for_exit(1s) == 0 and read_file("guide.txt") == "{line}\r\nit now.\r\n"
  })
}

test "a house style file takes the place of the built-in one" with scenarios {
  scenarios.run(main, autostart: false, () => {
    write_file("ours.txt", "[sentences]\nmax words = 3\n[phrases]\nportal = website")
    editor = start_command("--style ours.txt new.txt", has_terminal: true)
    press(editor, "Obtain it by portal", "1 long, 1 jargon")
    editor.type_text("{quit}{discard}")
    expect editor.wait_for_exit(1s) == 0 and read_file("new.txt") is none
  })
}

test "a file that can't be used is named, and left alone" with scenarios {
  scenarios.run(main, autostart: false, () => {
    write_file("bad-style.txt", "[phrases]\n= buy")
    write_file("picture.png", [0x89, 0x50])
    write_file("guide.txt.review.json", "[")
    (arguments, message) = each(
      ("-s bad-style.txt a.txt", "bad-style.txt, line 2: a phrase has to start"),
      ("-s missing.txt a.txt", "can't read the house style"),
      ("picture.png", "picture.png isn't UTF-8 text"),
      ("guide.txt", "beside guide.txt is damaged"),
      ("missing/a.txt", "no such file or folder"),
    )
    result = run_command(arguments, has_terminal: true)
    expect result.exit_code == 1 and (result.stdout + result.stderr).contains(message)
    expect read_file("guide.txt.review.json") == "["
  })
}

test "a mistake in the verbs or the articles is named, and the editor doesn't start"
    with scenarios {
  scenarios.run(main, autostart: false, () => {
    write_file(
      "ours.txt",
      each(
        "[verbs]\nget, gets, getting",
        "[verbs]\nfind out, finds out, finding out, found out",
        "[articles]\nthe hour",
      ),
    )
    result = run_command("-s ours.txt a.txt", has_terminal: true)
    expect result.exit_code == 1 and (result.stdout + result.stderr).contains("ours.txt, line 2: ")
  })
}

test "it says so if there's no terminal" with scenarios {
  scenarios.run(main, autostart: false, () => {
    write_file("guide.txt", "Apply online.")
    result = run_command("guide.txt")
    expect result.exit_code == 1 and result.stderr.contains("can't use the terminal")
  })
}

test "unsaved work is kept beside the file each time that the terminal closes" with scenarios {
  scenarios.run(main, autostart: false, () => {
    write_file("guide.txt", "Obtain a form.")
    for number in 1..=2 {
      editor = start_command("guide.txt", has_terminal: true)
      if number == 2 { press(editor, "", "unsaved work in ./guide.txt.rescued-1") }
      press(editor, "{dismiss}Legal{enter}Try {number}. ", "Try {number}. Obtain")
      editor.signal(:hup)
      expect editor.wait_for_exit(10s) is not none
    }

    expect read_file("guide.txt") == "Obtain a form."
    expect read_file("guide.txt.rescued-1") == "Try 1. Obtain a form."
    expect read_file("guide.txt.rescued-2") == "Try 2. Obtain a form."
    press(
      start_command("guide.txt.rescued-2", has_terminal: true),
      next_dismissed,
      "because: Legal",
    )
  })
}

test "rescued work is pointed out, though an earlier copy has left its review behind"
    with scenarios {
  scenarios.run(main, autostart: false, () => {
    write_file("guide.txt.rescued-1.review.json", "")
    editor = start_command("guide.txt", has_terminal: true)
    press(editor, "Go.", "Go.")
    editor.signal(:hup)
    expect editor.wait_for_exit(10s) is not none
    press(start_command("guide.txt", has_terminal: true), "", "work in ./guide.txt.rescued-2")
  })
}

test "work that can't even be rescued is printed" with scenarios {
  scenarios.run(main, autostart: false, () => {
    editor = start_command("guide.txt", has_terminal: true)
    press(editor, "One.{enter}Two.", "Two.")
    set_disk_fault(:full)
    editor.signal(:term)
    expect editor.wait_for_exit(10s) is not none
    expect screen(editor).contains("One.") and screen(editor).contains("printed above")
  })
}
