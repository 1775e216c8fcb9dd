// Loads and saves a document. FILE has only the text, so that it can be published as it is.
// FILE.review.json has the first draft and the dismissals, and FILE.report.txt has the report.
import file_changes { Snapshot }
import file_details
import io
import json
import unix { Metadata }
import ./dismissals { Dismissals }
import ./document { Document }
import ./report
import ./reviews { Review, is_blank }
import ./style { Style }

const byte_order_mark = "\u{feff}"

// Word processors on Windows save text this way, and a save keeps it so.
type Encoding { has_byte_order_mark: Bool, has_crlf: Bool }

type Readers { mode: Int, group: Int }

pub type Store {
  pub readonly path: Path,
  // The review that was last loaded or saved.
  review: Review,
  encoding: Encoding,
  // The text's, when it was last there. The other files quote it, so only they may read those.
  readers: Readers?,
  // What each file held when it was last read or written, to notice other people's changes.
  text_file: Snapshot,
  review_file: Snapshot,
}
  // Once any text has been opened or saved, there's a first draft, which no save then alters.
  claim is_blank(@review.text) or not is_blank(@review.first_draft)

pub type Damaged = not_utf8 | review(detail: Text)

// Why a save wrote the text and the review, but left the report's name alone.
pub table NoReport | message: Str {
  link             | "is a symbolic link"
  linked_to        | "holds the text or its review, through a link"
}

fn review_path(path: Path) -> Path { "{path}.review.json" }

pub fn report_path(path: Path) -> Path { "{path}.report.txt" }

// A missing file is a new, empty document. Nothing is written until the first save.
pub fn open(path: Path, house: Frozen<Style>) -> (Store, Document) {
  claim if succeeds { result.0.review.text == result.1.text }

  text_file = file_changes.snapshot(path)
  review_file = file_changes.snapshot(review_path(path))
  (text, encoding) = decode(text_file.bytes else [])
  saved = if review_file.bytes is some(bytes) {
    read_review(bytes)
  } else {
    Review.new(text, text, Dismissals.new())
  }

  var draft = saved.document(house)
  if text != saved.text { draft.replace_all(text) }
  review = Review.new(saved.first_draft_or(text), text, draft.dismissals)
  readers = readers_of(path)
  (Store { path, review, encoding, readers, text_file, review_file }, draft)
}

fn read_review(bytes: [u8]) -> Review {
  review = json.decode_saved<Review>(bytes) catch e { fail Damaged.review("{e}") }
  if not review.dismissals.are_inside(review.text) {
    fail Damaged.review("a dismissal is outside the text")
  }

  review
}

fn encode_review(review: Review) -> List<u8> { json.pretty(json.encode(review)).into_bytes() }

fn decode(bytes: [u8]) -> (Text, Encoding) {
  text = bytes.utf8() else fail Damaged.not_utf8
  encoding = Encoding {
    has_byte_order_mark: text.starts_with(byte_order_mark),
    has_crlf: text.contains("\r\n"),
  }

  (text.trim_prefix(byte_order_mark).replace("\r\n", "\n"), encoding)
}

fn encode(text: Str, encoding: Encoding) -> Text {
  lines = text.replace("\n", if encoding.has_crlf { "\r\n" } else { "\n" })
  if encoding.has_byte_order_mark { "{byte_order_mark}{lines}" } else { lines }
}

pub fn Store.has_unsaved(self, draft: Document) -> Bool {
  draft.text != @review.text or draft.dismissals != @review.dismissals
}

pub fn Store.first_draft(self, draft: Document) -> Text { @review.first_draft_or(draft.text) }

// Fails with `changed` if someone else has changed the text or the review since they were read,
// and with a `NoReport` if writing the report would change another file.
pub fn Store.save(edit self, draft: Document) {
  // The text on disk is never replaced before the first draft is safe.
  claim before Store.write_text(_, _) { Store.write_review returned _ }

  // A first draft that has any text is always written back as it was.
  claim before Store.write_review(_, written) {
    is_blank(old @review.first_draft) or written.first_draft == old @review.first_draft
  }

  claim is_blank(old @review.first_draft) or @review.first_draft == old @review.first_draft

  // A save that succeeds has written the text that's being edited, and its dismissals.
  claim if succeeds { Store.write_text returned _ }
  claim if succeeds { @review.text == draft.text }
  claim before Store.write_text(_, written) { written == draft.text }
  claim before Store.write_review(_, written) {
    written.text == draft.text and identical(written.dismissals, draft.dismissals)
  }

  // One that gets as far as the report has saved the text.
  claim before Store.write_report(_, _) { Store.write_text returned _ }

  // One that fails can only put the review back as it was.
  claim before Store.take_back(_, _, earlier) { earlier == old @review_file }
  claim if succeeds { Store.take_back never called }

  // No file is written without a test that it's unchanged.
  claim never uses files except [
    file_changes.snapshot,
    Snapshot.replace_if_unchanged,
    Snapshot.remove_if_unchanged,
    file_details.metadata,
    file_details.chown,
    file_details.chmod,
  ]

  // Writing the text tests this again, but by then the review has been replaced.
  if file_changes.snapshot(@path).bytes != @text_file.bytes { fail io.error(@path, :changed) }

  review = Review.new(@first_draft(draft), draft.text, draft.dismissals)
  @readers = readers_of(@path) else @readers
  earlier = @review_file
  {
    @write_review(review)
    @write_text(draft.text)
  } catch e {
    // After `changed`, the review may be another editor's. If taking it back fails too, the first
    // failure is the one to report.
    if e.reason is not :changed {
      @take_back(review, earlier) catch _ {}
    }

    fail e
  }

  @review = review
  @write_report(report.write(review.first_draft, draft))
}

// Lets the next save replace whatever the files hold now.
pub fn Store.accept_overwriting(edit self) {
  @text_file = file_changes.snapshot(@path)
  @review_file = file_changes.snapshot(review_path(@path))
}

// Saves the work as a document of its own, beside FILE, and returns where. FILE is left alone,
// since the user may have been in the middle of a change that they'd never have saved.
pub fn Store.rescue(self, draft: Document) -> Path {
  var number = 1
  while io.exists(rescue_path(@path, number))
      or io.exists(review_path(rescue_path(@path, number))) {
    number += 1
  }

  missing = Snapshot { bytes: none }
  var spare = Store {
    ..self,
    path: rescue_path(@path, number),
    readers: readers_of(@path) else @readers,
    text_file: missing,
    review_file: missing,
  }

  // The work is safe without a report.
  spare.save(draft) catch NoReport(_) {}
  spare.path
}

fn rescue_path(path: Path, number: Int) -> Path { "{path}.rescued-{number}" }

// The user may have removed any of them, so their numbers can have gaps.
pub fn Store.rescued_copies(self) -> List<Path> {
  numbers = file_details.with_parent(@path, (folder, name) => {
    folder.list_names()
      .filter_map(each => (try each.strip_prefix("{name}.rescued-")).parse_digits(10))
  }) catch io.Error { reason: :denied, .. } {
    // A file can be edited in a folder that can't be listed.
    return []
  }

  numbers.sorted().map(number => rescue_path(@path, number))
}

fn Store.write_review(edit self, review: Review) {
  // It's compared with what this editor last saw, and not with a fresh look at the file.
  claim before Snapshot.replace_if_unchanged(seen, _, _, _) { seen == old @review_file }
  claim if succeeds { Snapshot.replace_if_unchanged returned _ }

  bytes = encode_review(review)
  write(review_path(@path), @review_file, bytes, @readers)
  @review_file.bytes = bytes
}

// Undoes `write_review`, so that the old text keeps its own reasons.
fn Store.take_back(edit self, review: Review, earlier: Snapshot) {
  // The review may hold the only copy of the first draft, so it's only removed if it's new, and the
  // text hasn't been replaced.
  claim before Snapshot.remove_if_unchanged(_, _) {
    earlier.bytes is none
      and last file_changes.snapshot(_, _) returned seen
      and seen == old @text_file
  }

  claim before Snapshot.replace_if_unchanged(_, _, bytes, _) { earlier.bytes == bytes }

  // A write can fail after it has replaced the file.
  if file_changes.snapshot(@path) != @text_file { return }

  written = Snapshot { bytes: encode_review(review) }
  if earlier.bytes is some(bytes) {
    write(review_path(@path), written, bytes, @readers)
  } else {
    written.remove_if_unchanged(review_path(@path))
  }

  @review_file = earlier
}

fn Store.write_text(edit self, text: Str) {
  claim before Snapshot.replace_if_unchanged(seen, _, _, _) { seen == old @text_file }
  claim if succeeds { Snapshot.replace_if_unchanged returned _ }

  bytes = encode(text, @encoding).into_bytes()
  write(@path, @text_file, bytes, @readers)
  @text_file.bytes = bytes
}

fn Store.write_report(self, summary: Str) {
  claim before write(_, _, _, _) {
    last file_details.metadata(_, false) returned found and found?.kind != :link
  }

  path = report_path(@path)
  if file_details.metadata(path, follow: false) is some(there) {
    if there.kind is :link { fail NoReport.link }
    if leads_to(@path, there) or leads_to(review_path(@path), there) { fail NoReport.linked_to }
  }

  write(path, file_changes.snapshot(path), summary, @readers)
}

fn leads_to(path: Path, file: Metadata) -> Bool {
  file_details.metadata(path, follow: true) is some(reached) and reached.is_same_file(file)
}

// Replaces the file if it's still as it was `seen`. A new one is given to `readers`.
fn write(path: Path, seen: Snapshot, bytes: [u8], readers: Readers?) {
  if seen.bytes is none and readers is some(team) and team.depend_on_group() {
    // It starts in the user's own group, so it's private until it has the text's, and stays so if
    // it can't.
    seen.replace_if_unchanged(path, bytes, private_mode)
    {
      file_details.chown(path, none, team.group)
      file_details.chmod(path, team.mode)
    } catch _ {}
  } else {
    seen.replace_if_unchanged(path, bytes, readers?.mode)
  }
}

const private_mode = 0o600

fn Readers.depend_on_group(self) -> Bool { (@mode & 0o044) is 0o040 | 0o004 }

fn readers_of(path: Path) -> Readers? {
  details = try file_details.metadata(path, follow: true)
  Readers { mode: (details.mode & 0o666) | private_mode, group: details.group }
}
