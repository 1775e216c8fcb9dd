// A Session runs the view with no terminal.
import file_details
import io
import system { FakeDisk }
import extra/tui { Frame }
import ./helpers { built_in_style, place_of, six_sentences, test_style }
import ./keystrokes {
  alt_backspace, backspace, ctrl, ctrl_end, ctrl_shift_left, ctrl_shift_right, delete, down, end,
  enter, escape, f1, home, left, page_down, page_up, pasted, shift_tab, tab, up,
}
import ./storage
import ./style

with Fs, Disk, FileInfo, FileControl = FakeDisk.new()

type Rig { state: App, session: ui.Session }

fn Rig.new(
  text: Str,
  house: Frozen<style.Style> = test_style(),
  size: (Int, Int) = (80, 24),
) -> Rig {
  io.save("guide.txt", text)
  (store, draft) = storage.open("guide.txt", house)
  Rig { state: App.new(store, draft), session: ui.Session.new(size) }
}

fn Rig.press(edit self, typed: Str) -> Frame {
  @session.send_keys(typed)
  @session.render((edit provider) => with ui.View = edit provider { show(edit @state) })
}

fn Rig.screen_after(edit self, typed: Str) -> Text { @press(typed).text() }

fn Rig.text_after(edit self, typed: Str) -> Text {
  _ = @press(typed)
  @state.pad.draft.text
}

// Returns the text that's drawn in the style of this kind of warning.
fn marked(frame: Frame, kind: Kind) -> Text {
  frame.runs()
    .flat_map(row => row.filter(run => run.style == page.style_of(kind)))
    .map(run => run.text)
    .join("|")
}

test "warnings are marked in the text and the margin as they're typed" {
  var rig = Rig("")
  frame = rig.press("It is sent if you purchase a b c d.{enter}{enter}Go.")
  expect frame.text().contains("LJP It is sent if you purchase a b c d.\n\n    Go.")
  expect marked(frame, :passive) == "is sent" and marked(frame, :jargon) == "purchase"
  expect marked(frame, :long) == "It | if you | a b c d."
  expect marked(rig.press("{up}{up}{end}{backspace.repeat(5)}"), :long) == ""
}

test "Up and Down follow the wrapped rows, and keep their column" {
  var rig = Rig("one two three four\nx\nfive six", size: (16, 24))
  expect rig.text_after("{end}{down}{down}{down}!{up}{up}{home}?")
    == "one two ?three four\nx\nfive si!x"
}

test "the text scrolls to the cursor" {
  var rig = Rig("{"top\n".repeat(50)}bottom")
  expect not rig.screen_after("").contains("bottom")
  frame = rig.press(ctrl_end)
  expect frame.text().contains("bottom") and frame.cursor?.0 == 10
  expect not rig.screen_after("{page_up}{page_up}").contains("bottom")
}

test "a selection is shown, and can be cut, copied, pasted and undone" {
  var rig = Rig("one two")
  expect ui.highlighted_text(rig.press("{end}{ctrl_shift_left}")).contains("two")
  expect rig.text_after("{ctrl('x')}{home}{ctrl('v')}") == "twoone "
  expect rig.text_after("{ctrl('a')}{ctrl('c')}{end}{ctrl('v')}") == "twoone twoone "
  expect rig.text_after("{ctrl('z')}{ctrl('z')}{ctrl('y')}") == "twoone "
}

test "Ctrl-W and Alt-Backspace delete a word, Ctrl-H a character, and Ctrl-J starts a line" {
  var rig = Rig("Pay the fee today.", built_in_style())
  expect rig.text_after("{end}{each(ctrl('w'), alt_backspace)}") == "Pay the fee "
  expect rig.text_after(ctrl('h')) == "Pay the fee"
  expect rig.text_after("{ctrl('j')}now") == "Pay the fee\nnow"
}

test "a paste from the terminal keeps its line breaks" {
  var rig = Rig("")
  expect rig.text_after(pasted("a\rb\r\nc\td")) == "a\nb\nc\td"
}

test "any text can be drawn on a screen of any size" (text: Text, columns: u8, rows: u8) {
  var rig = Rig(text, size: (Int(columns % 40), Int(rows % 20)))
  _ = rig.press("{down}{end}x{up}{page_down}")
}

test "the panel measures the sentence at the cursor, and explains its warning" {
  var rig = Rig("Go on. It is sent to stakeholders a b c d.")
  first = rig.screen_after("")
  expect first.contains("Sentence 1 of 2: 2 words") and first.contains("No warning here.")
  expect first.contains("1 long, 1 jargon, 1 passive, 0 dismissed")
  expect rig.screen_after(tab).contains("Long sentence: the limit is 8 words.")
  expect rig.screen_after(tab).contains("Likely passive: “is sent”.")
  expect rig.screen_after(tab).contains("Jargon: “stakeholders”.")
  expect rig.screen_after(ctrl('r')).contains("no simpler phrase")
  expect rig.screen_after(shift_tab).contains("Likely passive")
}

test "Ctrl-R uses the simpler phrase, and asks which if there are several" {
  var rig = Rig("Now purchase it. Commence.")
  expect rig.screen_after(tab).contains("Jargon: “purchase”. Try “buy”.")
  expect rig.text_after("{ctrl('r')}{tab}{ctrl('r')}x{escape}") == "Now buy it. Commence."
  expect rig.text_after("{ctrl('r')}{down}{enter}") == "Now buy it. Begin."
  expect rig.screen_after(tab).contains("There are no open warnings.")
}

test "a verb's other forms are jargon on the screen, and in the report's first draft" {
  var rig = Rig(six_sentences, built_in_style())
  expect marked(rig.press(""), :jargon)
    == "commencing|submitted an application|resides|utilises|ascertained"
  _ = rig.press("{tab}{ctrl('r')}{enter}{"{tab}{ctrl('r')}".repeat(4)}{ctrl('s')}")
  expect io.read_text("guide.txt") == """
    We are starting checks. She applied. He lives here and uses it.
    We found out the facts. A resident resubmitted it. It says “submitted”.
    """
  expect io.read_text("guide.txt.report.txt").contains("Jargon                      5    0      -5")
}

test "the panel, Ctrl-R and the report offer the same forms" {
  var rig = Rig("Work was commenced in May.", built_in_style())
  expect rig.screen_after("{tab}{tab}{ctrl('s')}")
    .contains("“commenced”. Try “started” or “begun”.")
  expect io.read_text("guide.txt.report.txt").contains("“commenced” (try: started, begun)")
  expect rig.text_after("{ctrl('r')}{down}{enter}") == "Work was begun in May."
}

test "Ctrl-R makes the article fit, and one Ctrl-Z puts both words back" {
  var rig = Rig("It is a terminated claim.", built_in_style())
  expect rig.text_after("{tab}{ctrl('r')}{enter}") == "It is an ended claim."
  expect rig.text_after(ctrl('z')) == "It is a terminated claim."
}

const ragged = """
  You can claim if you live
  in England or Wales and   you have cared for someone for at least 35 hours a week
  since the start
  of the tax year.

  Next
  paragraph.
  """

const rewrapped = """
  You can claim if you live in England or Wales and you have cared for
  someone for at least 35 hours a week since the start of the tax year.

  Next
  paragraph.
  """

fn rig_before_cared() -> Rig {
  var rig = Rig(ragged, built_in_style())
  rig.state.pad.move_to(place_of(ragged, "cared").start)
  rig
}

test "Ctrl-L rewraps the paragraph at the cursor, and one Ctrl-Z puts its lines back" {
  var rig = rig_before_cared()
  for (key, expected) in [(ctrl('l'), rewrapped), (ctrl('z'), ragged), (ctrl('y'), rewrapped)] {
    expect rig.text_after(key) == expected and rig.state.pad.cursor == expected.find_bytes("cared")
  }
}

test "Ctrl-L on a wrapped paragraph leaves nothing new to save or undo" {
  var rig = rig_before_cared()
  _ = rig.press("{ctrl('l')}{ctrl('s')}{ctrl('l')}")
  if each(true, false) {
    _ = rig.press(ctrl('q'))
    expect rig.session.has_quit() and io.read_text("guide.txt") == rewrapped
  } else {
    expect rig.text_after(ctrl('z')) == ragged
  }
}

test "Ctrl-L says so if there's no paragraph to rewrap" {
  travel =
    "You can get help with the cost of travel to work if you are self-employed or on a low income."
  text = each("## {travel}", "> {travel}", "| {travel}", "{travel}\n=====", "")
  var rig = Rig(text, built_in_style())
  expect rig.screen_after(ctrl('l')).contains("There's no paragraph to rewrap")
  expect rig.state.pad.draft.text == text and not rig.state.has_unsaved()
}

test "Ctrl-D dismisses a warning only with a reason, and then restores it" {
  var rig = Rig("Go. Purchase it.")
  expect rig.screen_after(ctrl('d')).contains("There's no warning here.")
  expect rig.screen_after("{tab}{ctrl('d')}  {enter}").contains("Give a reason first.")

  frame = rig.press("It's the law{enter}")
  expect frame.text().contains("Dismissed because: It's the law") and marked(frame, :jargon) == ""
  expect frame.text().contains(" j  Go. Purchase it.") and frame.text().contains("0 jargon")
  expect rig.screen_after("{home}{ctrl('e')}{ctrl('d')}")
    .contains("1 jargon, 0 passive, 0 dismissed")
}

test "Ctrl-E says if nothing is dismissed, and Ctrl-Z brings a restored warning's reason back" {
  var rig = Rig("Obtain it.", built_in_style())
  expect rig.screen_after(ctrl('e')).contains("No warnings are dismissed.")
  expect rig.screen_after("{ctrl('d')}Legal{enter}{ctrl('d')}")
    .contains("The warning is open again. Ctrl-Z brings its reason back.")
  expect rig.screen_after(ctrl('z')).contains("Dismissed because: Legal")
  expect rig.screen_after(f1).contains("Keys and marks")
}

test "a dismissed sentence can be moved, and its warning is back if the words change" {
  var rig = Rig("It is sent. Go. ")
  _ = rig.press("{tab}{ctrl('d')}Nobody knows who{enter}{ctrl('x')}{end}{ctrl('v')}")
  expect rig.state.pad.draft.text == "Go. It is sent. "
  expect rig.screen_after(ctrl('e')).contains("Dismissed because: Nobody knows who")
  expect rig.screen_after("{end}{backspace.repeat(5)}et.").contains("1 passive, 0 dismissed")
}

test "quitting asks about unsaved changes, which include a dismissal" {
  var rig = Rig("Purchase it.")
  expect rig.screen_after("{ctrl('d')}Legal{enter}").contains("[unsaved] guide.txt")
  expect rig.screen_after(ctrl(each('q', 'c'))).contains("Save your changes")
  expect not rig.screen_after(ctrl('c')).contains("Save your changes")
    and not rig.session.has_quit()

  answer: u8 = each('s', 'n')
  _ = rig.press("{ctrl('q')}{ctrl(answer)}")
  expect rig.session.has_quit() and io.exists("guide.txt.review.json") == (answer == 's')
}

test "a save that fails says why, and doesn't quit" {
  var rig = Rig("Go.")
  Fs.free_bytes = 0
  screen = rig.screen_after("Now {ctrl('q')}{ctrl('s')}")
  expect screen.contains("Can't save guide.txt") and screen.contains("[unsaved]")
  expect not rig.session.has_quit()

  Fs.free_bytes = 1_000_000
  expect rig.screen_after(ctrl('s')).contains("Saved. The report is in guide.txt.report.txt")
  expect io.read_text("guide.txt") == "Now Go."
}

test "if the report's name is a link, the text is saved, and the editor stays open to say so" {
  io.save("notes.txt", "Keep this.")
  target = each("notes.txt", "guide.txt", "missing.txt")
  file_details.make_symlink_below(io.Folder.open_to_edit("."), "guide.txt.report.txt", target)
  var rig = Rig("Old.", built_in_style())
  screen = rig.screen_after("Mine {each("", ctrl('q'))}{ctrl('s')}")
  expect io.read_text("notes.txt") == "Keep this." and not io.exists("missing.txt")
  expect file_details.link_target("guide.txt.report.txt") == target.bytes
  (store, draft) = storage.open("guide.txt", test_style())
  expect draft.text == "Mine Old." and store.first_draft(draft) == "Old."

  expect screen.contains("The text is saved") and screen.contains("link")
  expect not rig.session.has_quit()
  _ = rig.press(ctrl('q'))
  expect rig.session.has_quit()
}

test "if the report's name is a folder, the text is saved, and quitting doesn't ask" {
  io.make_folders("guide.txt.report.txt")
  var rig = Rig("Old.", built_in_style())
  expect rig.screen_after("Mine {ctrl('s')}")
    .contains("Can't save guide.txt.report.txt: it's a folder")
  expect io.read_text("guide.txt") == "Mine Old."
  _ = rig.press(ctrl('q'))
  expect rig.session.has_quit()
}

test "a save asks before it overwrites someone else's changes" {
  var rig = Rig("Go.")
  io.save("guide.txt", "Theirs.")
  expect rig.screen_after("Now {ctrl('s')}").contains("Someone else has changed")
  _ = rig.press(escape)
  expect io.read_text("guide.txt") == "Theirs."
  _ = rig.press("{ctrl('s')}{ctrl('o')}")
  expect io.read_text("guide.txt") == "Now Go." and not rig.session.has_quit()
}

test "a save on quitting asks about someone else's changes, and quits only if it overwrites them" {
  var rig = Rig("Old.", built_in_style())
  _ = rig.press("Mine ")
  io.save("guide.txt", "Theirs.")
  expect rig.screen_after("{ctrl('q')}{ctrl('s')}").contains("Someone else has changed")
  expect io.read_text("guide.txt") == "Theirs." and not rig.session.has_quit()

  (key, quits, file) = each((ctrl('o'), true, "Mine Old."), (ctrl('z'), false, "Theirs."))
  expect rig.text_after(key) == "Mine Old." and rig.state.dialog is none
  expect rig.session.has_quit() == quits and io.read_text("guide.txt") == file
  expect rig.state.has_unsaved() != quits
}

test "typing on after Ctrl-S doesn't overwrite someone else's changes, and Ctrl-O does" {
  var rig = Rig("Old.", built_in_style())
  _ = rig.press("Mine ")
  io.save("guide.txt", "Theirs.")
  screen = rig.screen_after("{ctrl('s')}and so On{enter}{pasted("o")}{ctrl('s')}")
  expect io.read_text("guide.txt") == "Theirs."
  expect screen.contains("Ctrl-O overwrite them") and screen.contains("Esc don't save")
  _ = rig.press(ctrl('o'))
  expect io.read_text("guide.txt") == "Mine Old." and not rig.session.has_quit()
}

test "typing on after Ctrl-C or Ctrl-Q neither discards nor saves, as Ctrl-N and Ctrl-S do" {
  var rig = Rig("Old.", built_in_style())
  screen = rig.screen_after("Mine {ctrl(each('c', 'q'))}and you Need{enter}")
  expect not rig.session.has_quit() and io.list_names(".") == ["guide.txt"]
  expect screen.contains("Ctrl-S save   Ctrl-N discard them   Esc keep editing")

  (key, quits, file) =
    each((escape, false, "Old."), (ctrl('n'), true, "Old."), (ctrl('s'), true, "Mine Old."))
  expect rig.text_after(key) == "Mine Old."
  expect rig.session.has_quit() == quits and io.read_text("guide.txt") == file
  expect quits or (rig.state.dialog is none and rig.state.has_unsaved())
}

test "a question names all of its keys on a narrow screen too" {
  var rig = Rig("Old.", size: (30, 24))
  screen = rig.screen_after("Mine {ctrl('q')}")
  expect ["Ctrl-S", "Ctrl-N", "discard", "Esc"].all(key => screen.contains(key))
}

table Asking      | keys: Str | title: Str {
  quitting        | "q"       | "Save your changes"
  copying_nothing | "c"       | "Save your changes"
  saving          | "s"       | "Someone else has changed"
  saving_to_quit  | "qs"      | "Someone else has changed"
}

// Enter, Tab and Backspace are part of typing, and so is the LF of a paste that isn't announced.
fn is_typed(char: Char) -> Bool { Int(char) >= 32 or char is '\r' | '\n' | '\t' }

test "nothing that's typed or pasted answers a question, or changes the text behind it" (
  asking: Asking,
  drawn: Text?,
  is_pasted: Bool,
) {
  var rig = Rig("Old.")
  io.save("guide.txt", "Theirs.")
  files = Fs.files
  _ = rig.press("Mine {asking.keys.bytes.map(ctrl).join("")}")

  all_of_ascii = List.filled_by(128, code => "{Char(u8(code))}").join("")
  text = drawn else all_of_ascii
  typed = text.char_list().filter(is_typed).map(char => "{char}").join("")
  screen = rig.screen_after(if is_pasted { pasted(text) } else { typed })
  expect not rig.session.has_quit() and Fs.files == files
  expect screen.contains(asking.title) and rig.state.pad.draft.text == "Mine Old."
}

test "Ctrl-P shows the report for the text as it is now, and it scrolls" {
  var rig = Rig("Purchase it.")
  expect rig.screen_after("Go. {ctrl('p')}")
    .contains("Sentences                     1    2      +1")
  expect rig.screen_after(page_down).contains("Line 1: Jargon: “Purchase”")
  expect rig.text_after("x{escape}") == "Go. Purchase it." and rig.state.dialog is none
}

test "Ctrl-G lists the keys" {
  var rig = Rig("")
  screen = rig.screen_after(ctrl('g'))
  expect keys.guide.all(((_, action)) => screen.contains(action)) and screen.contains("J Jargon")
}

const any_keys: List<Text> = [
  tab,
  shift_tab,
  enter,
  backspace,
  delete,
  escape,
  up,
  down,
  left,
  ctrl_shift_right,
  end,
  ctrl('a'),
  ctrl('c'),
  ctrl('d'),
  ctrl('e'),
  ctrl('g'),
  ctrl('p'),
  ctrl('r'),
  ctrl('s'),
  ctrl('v'),
  ctrl('x'),
  ctrl('y'),
  ctrl('z'),
  "é",
  " ",
  ".",
  "\"",
  "{ctrl('d')}why{enter}",
  ctrl('l'),
]

test "whatever keys are pressed, what's saved is what's opened next" (choices: List<u8>) {
  var rig = Rig("Commence it. It is sent a b c d e f g.\n\n- Purchase “é”.", size: (30, 12))
  for choice in choices.first_items(30) { _ = rig.press(any_keys[choice % any_keys.size]) }

  rig.state.save()
  (_, reopened) = storage.open("guide.txt", test_style())
  draft = rig.state.pad.draft
  expect reopened.text == draft.text and helpers.marks(reopened) == helpers.marks(draft)
}
