import system { FakeDisk }
import tasks
import ./editor { Editor }
import ./style
import ./helpers { built_in_style, insert_before, marks, rewrite, test_style }

with Fs, Disk, FileInfo, FileControl = FakeDisk.new()

const original = "Purchase it. It is sent."

pub fn opened(house: Frozen<Style> = test_style()) -> (Store, Document) { open("guide.txt", house) }

// Opens the file, changes some words in it and saves it.
pub fn revise(wording: Str, inserted: Str) {
  var (store, draft) = opened()
  rewrite(edit draft, wording, inserted)
  store.save(draft)
}

pub fn dismiss_first() {
  var (store, draft) = opened()
  draft.dismiss(draft.found.warnings[0], "legal")
  expect store.has_unsaved(draft)
  store.save(draft)
  expect not store.has_unsaved(draft)
}

// Dismisses one warning, and then has another program or a paste replace all of the text.
pub fn rewritten_outside(
  before: Str,
  after: Str,
  dismissed: Size = 0,
  is_pasted: Bool = false,
) -> (Store, Document) {
  io.save("guide.txt", before)
  var (store, draft) = opened(built_in_style())
  draft.dismiss(draft.found.warnings[dismissed], "legal")
  store.save(draft)
  if is_pasted {
    rewrite(edit draft, before, after)
    return (store, draft)
  }

  io.save("guide.txt", after)
  opened(built_in_style())
}

fn first_draft() -> Text {
  (store, draft) = opened()
  store.first_draft(draft)
}

test "the text, the reasons and the first draft outlast any number of sessions" {
  io.save("guide.txt", original)
  dismiss_first()
  revise("It is sent", "We send it")
  revise("We", "Then we")
  expect io.read_text("guide.txt") == "Purchase it. Then we send it."
  expect marks(opened().1) == "Purchase (legal)" and first_draft() == original
  expect io.read_text("guide.txt.report.txt").contains("First draft: 2, 3\nNow: 2, 4")
}

test "a new document's first draft is the first text that's saved" {
  var (store, draft) = opened()
  expect not store.has_unsaved(draft) and not io.exists("guide.txt")
  for text in ["\n", "One.", "Two."] {
    draft.replace_all(text)
    store.save(draft)
  }

  expect first_draft() == "One."
}

test "a file that was saved blank takes its first text as its first draft, wherever that's written" {
  var (store, draft) = opened(built_in_style())
  store.save(draft)
  is_elsewhere = each(true, false)
  if is_elsewhere { io.save("guide.txt", "You must obtain a licence.") }
  (store, draft) = opened(built_in_style())
  var pad = Editor.new(draft)
  if is_elsewhere {
    pad.use_phrase(draft.found.warnings[0], "get")
  } else {
    pad.insert("Get a licence.")
  }

  store.save(pad.draft)

  expect first_draft() == if is_elsewhere { "You must obtain a licence." } else { "Get a licence." }
  figures = io.read_text("guide.txt.report.txt").words().list().join(" ")
  expect figures.contains(if is_elsewhere { "Jargon 1 0 -1" } else { "Jargon 0 0 0" })
}

type Writer = saved_here | discarded_here | elsewhere

test "the first draft is the first text that was opened or saved, whoever wrote it" (
  steps: List<(Writer, Bool)>,
) {
  // The model has each text that a save wrote or replaced.
  var file = "", history = List<Text>()
  for index, (writer, has_words) in steps.first_items(8) {
    text = if has_words { "Draft {index}." } else { " \n".repeat(index) }
    if writer is :elsewhere {
      io.save("guide.txt", text)
    } else {
      var (store, draft) = opened()
      draft.replace_all(text)
      if writer is :discarded_here { continue }
      store.save(draft)
      history.append([file, text])
      expect first_draft() == (history.first_where(each => each.has('.')) else text)
    }

    file = text
  }
}

test "a reason follows its sentence through edits in another program" {
  io.save("guide.txt", original)
  dismiss_first()
  io.save("guide.txt", "Purchase more. It is sent.\n\nPurchase it.")
  expect marks(opened().1) == "Purchase|is sent|Purchase (legal)" and first_draft() == original
}

test "a reason outlasts a session in which its sentence is cut and not yet pasted" {
  io.save("guide.txt", original)
  dismiss_first()
  revise("Purchase it. ", "")
  revise("sent.", "sent. Purchase it.")
  expect marks(opened().1) == "is sent|Purchase (legal)"
}

test "a reason outlasts a session with a house style that doesn't flag its words" {
  io.save("guide.txt", original)
  dismiss_first()
  var (store, draft) = opened(Frozen.of(style.parse("")))
  rewrite(edit draft, "sent", "free")
  store.save(draft)
  expect marks(opened().1) == "Purchase (legal)"
}

test "a deleted sentence's reason doesn't go to its twin that's moved in later sessions" {
  io.save("guide.txt", "Purchase it. Mid. Purchase it. End.")
  dismiss_first()
  revise("Purchase it. ", "")
  io.save("guide.txt", "Mid. End.")
  revise("Mid", "Middle")
  io.save("guide.txt", "Purchase it. Middle. End.")
  expect marks(opened().1) == "Purchase"
}

test "a reason outlasts a new first letter, even if the session ends halfway" {
  io.save("guide.txt", "Fill it in and purchase the form.")
  dismiss_first()
  revise(" and", ".")
  if each(true, false) {
    revise("p", "P")
  } else {
    revise(" p", " ")
    revise(". ", ". P")
  }

  expect marks(opened().1) == "Purchase (legal)"
}

test "a passive and the form that ends it both keep their reasons through a move and a save" {
  io.save("guide.txt", "You have been notified. Next one.")
  var (store, draft) = opened(built_in_style())
  var pad = Editor.new(draft)
  pad.dismiss(pad.draft.found.warnings[0], "by post")
  pad.dismiss(pad.draft.found.warnings[1], "legal")
  pad.cut()
  pad.move_to(pad.draft.text.size)
  pad.type_char(' ')
  pad.paste()
  store.save(pad.draft)
  for moved in [pad.draft, opened(built_in_style()).1] {
    expect moved.text == "Next one. You have been notified. "
    expect marks(moved) == "been notified (by post)|notified (legal)"
  }
}

test "a file from Windows keeps its mark and its line endings" {
  io.save("guide.txt", "\u{feff}One.\r\nTwo.\r\n")
  revise("One.\n", "A.\nB.\n")
  expect io.read_text("guide.txt") == "\u{feff}A.\r\nB.\r\nTwo.\r\n"
}

test "if any line ends in CR LF, they all do after a save" {
  io.save("guide.txt", "One.\r\nTwo.\nThree.")
  var (store, draft) = opened(built_in_style())
  insert_before(edit draft, "One", "Go. ")
  store.save(draft)
  expect io.read_text("guide.txt") == "Go. One.\r\nTwo.\r\nThree."
}

test "any text is saved exactly, and is still the first draft after a rewrite" (
  lines: List<Text>,
  has_crlf: Bool,
  has_mark: Bool,
) {
  // A line's own CR would make a mix of line endings, which a save evens out.
  text = "A{lines.map(line => line.replace("\r", "")).join("\n")}"
  file = "{if has_mark { "\u{feff}" } else { "" }}{if has_crlf { text.replace("\n", "\r\n") } else { text }}"
  io.save("guide.txt", file)
  revise("A", "B")
  expect io.read_text("guide.txt") == file.replace_first("A", "B")
  expect first_draft() == text
}

test "a private text gets a private review and report" {
  io.save_private("guide.txt", original)
  dismiss_first()
  expect file_details.metadata("guide.txt.review.json", follow: true)?.mode == 0o600
  expect file_details.metadata("guide.txt.report.txt", follow: true)?.mode == 0o600
}

fn details(path: Path) -> Metadata {
  file_details.metadata(path, follow: true) else panic("it's there")
}

test "a text that's made private after it's opened gets a private review" {
  io.save("guide.txt", original)
  var (store, draft) = opened()
  file_details.chmod("guide.txt", 0o600)
  store.save(draft)
  expect details("guide.txt.review.json").mode == 0o600
}

test "a text that only one team may read gets a review for that team" {
  io.save("guide.txt", original)
  file_details.chown("guide.txt", none, 50)
  file_details.chmod("guide.txt", 0o640)
  dismiss_first()
  review = details("guide.txt.review.json")
  expect review.mode == 0o640 and review.group == 50
}

test "a review that can't be given to the text's team is saved, and stays private" {
  io.save("guide.txt", original)
  file_details.chown("guide.txt", none, 50)
  file_details.chmod("guide.txt", 0o640)
  FileControl.chown_in.answer_next(:failed(:denied))
  dismiss_first()
  expect details("guide.txt.review.json").mode == 0o600
}

// For someone who isn't the file's owner.
fn can_read(path: Path, group: Int) -> Bool {
  file = details(path)
  (file.mode & if file.group == group { 0o040 } else { 0o004 }) != 0
}

test "every new file has just the text's readers" {
  io.save("guide.txt", original)
  own_group = details("guide.txt").group
  early = opened()
  file_details.chown("guide.txt", none, each(own_group, 50))
  file_details.chmod("guide.txt", each(0o600, 0o604, 0o640, 0o644, 0o660, 0o664))
  var (store, draft) = if each(true, false) { early } else { opened() }
  if each(true, false) { store.save(draft) } else { _ = store.rescue(draft) }

  for name in io.list_names(".") {
    for group in [own_group, 50, 51] {
      expect can_read("./{name}", group) == can_read("guide.txt", group)
    }
  }
}

test "a damaged file is refused" {
  io.save("guide.txt", [0xff])
  expect opened() fails Damaged.not_utf8

  io.save("guide.txt", original)
  dismiss_first()
  (part, damage) = each(("first_draft", "draft"), (`"at": 0`, `"at": 99`), ("legal", " "))
  io.save("guide.txt.review.json", io.read_text("guide.txt.review.json").replace(part, damage))
  expect opened() fails Damaged.review(_)
}

test "a review whose first letter and rest are parted outside the text is refused" {
  io.save("guide.txt", original)
  dismiss_first()
  var (store, draft) = opened()
  insert_before(edit draft, "urchase", "x")
  store.save(draft)
  review = io.read_text("guide.txt.review.json")
  io.save("guide.txt.review.json", review.replace(`"rest": 2`, `"rest": 99`))
  expect opened() fails Damaged.review(_)
}

test "someone else's changes are replaced only after that's accepted" {
  io.save("guide.txt", original)
  var (store, draft) = opened()
  if each(true, false) { io.save("guide.txt", "Theirs.") } else { dismiss_first() }

  files = Fs.files
  expect store.save(draft) fails io.Error { reason: :changed, .. }
  expect Fs.files == files

  store.accept_overwriting()
  store.save(draft)
  expect io.read_text("guide.txt") == original
}

test "of two editors that save at once, only one succeeds, and its text is kept" {
  io.save("guide.txt", original)
  editors = [opened(), opened()]
  succeeded = simulate(only: [], () => tasks.map_index(2, index => {
    var (store, draft) = copy editors[index]
    draft.replace_all("Editor {index}.")
    store.save(draft) catch io.Error { reason: :changed, .. } { return false }
    true
  }))

  expect succeeded.count(each => each) == 1
  expect io.read_text("guide.txt") == "Editor {succeeded.find(true) else -1}."
  expect first_draft() == original
}

test "a save that can't write the text doesn't cost the reasons that were saved before" {
  io.save("guide.txt", original)
  dismiss_first()
  file_details.chmod("guide.txt", 0o444)
  var (store, draft) = opened()
  rewrite(edit draft, "Purchase", "Buy")
  expect store.save(draft) fails io.Error { reason: :denied, .. }
  expect marks(opened().1) == "Purchase (legal)|is sent"

  // Trying again doesn't take the review that was put back for someone else's change.
  file_details.chmod("guide.txt", 0o644)
  store.save(draft)
  expect marks(opened().1) == "is sent"
}

type Past = no_file | never_saved | has_reason
type Fault = read_only | failing_change(u8) | free_bytes(u8)

// All that the next session would be shown.
fn shown(store: Store, draft: Document) -> (Text, Text, Text) {
  (draft.text, marks(draft), store.first_draft(draft))
}

test "whatever makes a save fail, the next session has all of it or none" (
  past: Past,
  fault: Fault,
  is_reworded: Bool,
) {
  if past is not :no_file { io.save("guide.txt", original) }
  if past is :has_reason { dismiss_first() }
  var (store, draft) = opened()
  before = shown(store, draft)
  if is_reworded or past is :no_file { draft.replace_all("Buy it. It is sent.") }
  draft.dismiss(draft.found.warnings[draft.found.warnings.size - 1], "by post")
  after = shown(store, draft)

  match fault {
    :read_only => if past is not :no_file { file_details.chmod("guide.txt", 0o444) }
    :failing_change(count) => Fs.failing_changes = [Int(count) % 24]
    :free_bytes(count) => Fs.free_bytes = Int(count) * 8
  }

  var is_saved = true
  store.save(draft) catch _ { is_saved = false }
  (reopened, found) = opened()
  expect shown(reopened, found) == after or (not is_saved and shown(reopened, found) == before)
}

test "a power cut during the first save loses neither the text nor the first draft" {
  io.save("guide.txt", original)
  var (store, draft) = opened()
  draft.dismiss(draft.found.warnings[0], "legal")
  rewrite(edit draft, "Purchase it. It is sent.", "We send it. Purchase it.")

  Disk.power_loss_after = each(0..30)
  var is_saved = true
  store.save(draft) catch _ { is_saved = false }
  Disk.restart(each(0..10))

  after = opened().1
  expect first_draft() == original
  if after.text == draft.text {
    expect marks(after) == "Purchase (legal)"
  } else {
    expect after.text == original and not is_saved
  }
}

fn link(name: Str, target: Str) {
  file_details.make_symlink_below(io.Folder.open_to_edit("."), name, target)
}

test "whatever the report's name is linked to, a save or a rescue changes no other file" {
  io.save("guide.txt", original)
  io.make_folders("other")
  io.save("other/notes.txt", "Keep this.")
  var (store, draft) = opened()
  draft.replace_all("Mine.")
  name = each("guide.txt", "guide.txt.rescued-1")
  (review, report_name) = ("{name}.review.json", "{name}.report.txt")
  targets: List<Text> = [
    "other/notes.txt",
    "other/missing.txt",
    "other",
    "guide.txt",
    name,
    review,
    report_name,
  ]
  target = each(targets)
  link(report_name, target)

  var expected = copy Fs.files
  if name == "guide.txt" {
    expect store.save(draft) fails NoReport.link
    expect not store.has_unsaved(draft)
  } else {
    expect store.rescue(draft).display().ends_with(name)
  }

  (reopened, found) = open("./{name}", test_style())
  expect found.text == "Mine." and reopened.first_draft(found) == original
  for saved in [name, review[..]] { expected[saved] = io.read("./{saved}") }
  expect Fs.files == expected and file_details.link_target("./{report_name}") == target.bytes
}

test "a text or a review that's a link is saved through it, and the report never replaces that" {
  target = each("real.txt", "guide.txt.report.txt")
  name = each("guide.txt", "guide.txt.review.json")
  link(name, target)
  io.save("guide.txt", original)
  var (store, draft) = opened()
  draft.replace_all("Mine.")
  if target == "real.txt" {
    store.save(draft)
  } else {
    expect store.save(draft) fails NoReport.linked_to
  }

  expect opened().1.text == "Mine." and first_draft() == original
  expect file_details.link_target("./{name}") == target.bytes
}

test "a file that's hard-linked to the report keeps its contents" {
  io.save("guide.txt", original)
  io.save("notes.txt", "Keep this.")
  file_details.make_hard_link("notes.txt", "guide.txt.report.txt")
  revise("Purchase", "Buy")
  expect io.read_text("notes.txt") == "Keep this."
  expect io.read_text("guide.txt.report.txt").starts_with("Plain language report")
}

table Leftover | suffix: Str {
  text         | ""
  review       | ".review.json"
  report       | ".report.txt"
}

type Tidying = rescue | remove(copy_number: u8, Leftover)

test "just the rescued copies that are there are pointed out, whatever the user has removed" (
  steps: List<Tidying>,
) {
  // The model maps each copy's name to its text.
  var (store, draft) = opened(), copies = Map<Text, Text>()
  for index, step in steps.first_items(10) {
    match step {
      :rescue => {
        draft.replace_all("Try {index}.")
        expect copies.put(store.rescue(draft).display(), draft.text) is none
      }
      :remove(pick, file) => {
        path: Path = "guide.txt.rescued-{1 + pick % 3}{file.suffix}"
        io.remove(path)
        _ = copies.swap_remove(path.display())
      }
    }

    expect copies.all((name, text) => Fs.files.get(name.trim_prefix("./"))?.utf8() == text)
    expect store.rescued_copies().map(path => path.display()).sorted() == copies.keys().sorted()
  }
}

test "a document opens in a folder that can't be listed" {
  io.make_folders("drop")
  io.save("drop/guide.txt", original)
  file_details.chmod("drop", 0o300)
  expect open("drop/guide.txt", test_style()).0.rescued_copies().is_empty()
}
