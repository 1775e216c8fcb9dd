// A Session runs the view with no terminal.
import extra/tui { Frame }
import ./document { Document }
import ./findings
import ./helpers { test_style }

const up = "\x1b[A"
const down = "\x1b[B"
const home = "\x1b[H"
const end = "\x1b[F"
const select_word_left = "\x1b[1;6D"

fn ctrl(letter: u8) -> Text { "{Char(letter - 96)}" }

type Rig { state: App, session: ui.Session }

fn Rig.new(text: Str, size: (Int, Int) = (80, 24)) -> Rig {
  Rig { state: App.new(Document.new(text, test_style())), session: ui.Session.new(size) }
}

fn Rig.press(edit self, typed: Str) -> Frame {
  @session.send_keys(typed)
  @session.render((edit provider) => with ui.View = edit provider { show(edit @state) })
}

fn Rig.screen_after(edit self, typed: Str) -> Text { @press(typed).text() }

fn Rig.text_after(edit self, typed: Str) -> Text {
  _ = @press(typed)
  @state.pad.draft.text
}

// Returns the text that's drawn in the style of this kind of warning.
fn marked(frame: Frame, kind: findings.Kind) -> Text {
  frame.runs()
    .flat_map(row => row.filter(run => run.style == page.style_of(kind)))
    .map(run => run.text)
    .join("|")
}

test "warnings are marked in the text and the margin as they're typed" {
  var rig = Rig("")
  frame = rig.press("It is sent if you purchase a b c d.\r\rGo.")
  expect frame.text().contains("LJP It is sent if you purchase a b c d.\n\n    Go.")
  expect marked(frame, :passive) == "is sent" and marked(frame, :jargon) == "purchase"
  expect marked(frame, :long) == "It | if you | a b c d."
  expect marked(rig.press("{up}{up}{end}\x7f\x7f\x7f\x7f\x7f"), :long) == ""
}

test "Up and Down follow the wrapped rows, and keep their column" {
  var rig = Rig("one two three four\nx\nfive six", size: (16, 24))
  expect rig.text_after("{end}{down}{down}{down}!{up}{up}{home}?")
    == "one two ?three four\nx\nfive si!x"
}

test "the text scrolls to the cursor" {
  var rig = Rig("{"top\n".repeat(50)}bottom")
  expect not rig.screen_after("").contains("bottom")
  frame = rig.press("\x1b[1;5F")
  expect frame.text().contains("bottom") and frame.cursor?.0 == 10
  expect not rig.screen_after("\x1b[5~\x1b[5~").contains("bottom")
}

test "a selection is shown, and can be cut, copied, pasted and undone" {
  var rig = Rig("one two")
  expect ui.highlighted_text(rig.press("{end}{select_word_left}")).contains("two")
  expect rig.text_after("{ctrl('x')}{home}{ctrl('v')}") == "twoone "
  expect rig.text_after("{ctrl('a')}{ctrl('c')}{end}{ctrl('v')}") == "twoone twoone "
  expect rig.text_after("{ctrl('z')}{ctrl('z')}{ctrl('y')}") == "twoone "
}

test "a paste from the terminal keeps its line breaks" {
  var rig = Rig("")
  expect rig.text_after("\x1b[200~a\rb\r\nc\td\x1b[201~") == "a\nb\nc\td"
}

test "any text can be drawn on a screen of any size" (text: Text, columns: u8, rows: u8) {
  var rig = Rig(text, size: (Int(columns % 40), Int(rows % 20)))
  _ = rig.press("{down}{end}x{up}\x1b[6~")
}
