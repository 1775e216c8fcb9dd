// What the tests of several modules share.
import ./change { Change }
import ./document { Document }
import ./span { Span }
import ./style { Style }

pub fn test_style() -> Frozen<Style> {
  Frozen.of(style.parse("""
    [sentences]
    max words = 8
    [abbreviations]
    e.g.
    [phrases]
    purchase = buy
    purchase price = price
    commence = start | begin
    in order to = to
    stakeholders
    """))
}

pub fn built_in_style() -> Frozen<Style> { Frozen.of(style.built_in()) }

// Returns a document in which the warning at that index is dismissed because it's "legal".
pub fn with_dismissed(text: Str, index: Size, house: Frozen<Style> = test_style()) -> Document {
  var draft = Document.new(text, house)
  draft.dismiss(draft.found.warnings[index], "legal")
  draft
}

// Lists each warning's words, with the reason in brackets if it's dismissed.
pub fn marks(draft: Document) -> Text {
  draft.found.warnings
    .map(warning => {
      flagged = warning.span.of(draft.text)
      if draft.reason(warning) is some(reason) { "{flagged} ({reason})" } else { "{flagged}" }
    })
    .join("|")
}

// Returns where the text first has this wording.
pub fn place_of(text: Str, wording: Str) -> Span {
  start = text.find_bytes(wording) else panic("the text has no {wording}")
  Span { start, end: start + wording.size }
}

pub fn rewrite(edit draft: Document, wording: Str, inserted: Str) {
  draft.apply(Change { removed: place_of(draft.text, wording), inserted })
}

pub fn insert_before(edit draft: Document, wording: Str, inserted: Str) {
  draft.apply(Change.insertion(place_of(draft.text, wording).start, inserted))
}

// Returns a document that has the built-in house style.
pub fn built_in(text: Str) -> Document { Document.new(text, built_in_style()) }

pub fn styled(text: Str, style_file: Str) -> Document {
  Document.new(text, Frozen.of(style.parse(style_file)))
}

// It has a verb whose forms are alike, a form that's listed outright, and exceptions for articles.
pub const odd_style = """
  [phrases]
  put forward = suggest | table
  obtain = get
  obtained = received
  sixty-minute = hour-long
  advantageous = useful
  [verbs]
  put, puts, putting, put
  suggest, suggests, suggesting, suggested
  obtain, obtains, obtaining, obtained
  get, gets, getting, got
  [articles]
  a use
  an hour
  """

pub const six_sentences = """
  We are commencing checks. She submitted an application. He resides here and utilises it.
  We ascertained the facts. A resident resubmitted it. It says “submitted”.
  """

// The lengths that the report gives, which leaves out a sentence that's all quotation.
pub fn lengths(draft: Document) -> List<Size> {
  draft.found.sentences.map(each => each.length).filter(length => length > 0)
}

// What may come between two words of a paragraph that needs rewrapping.
pub table Gap | text: Str {
  space       | " "
  wide        | " \t "
  newline     | "\n"
  ragged      | " \n  "
}
