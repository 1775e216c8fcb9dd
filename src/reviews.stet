// What's saved beside a text for its next session, and how an earlier version's is upgraded.
import json { Json }
import unicode
import ./dismissals { Dismissals }
import ./document { Document }
import ./findings { Warning }
import ./span { Span }
import ./style { Style }
import ./words

// `text` is the version that the dismissals are anchored in. If the file has been edited since,
// they're carried over from that.
pub data Review {
  first_draft: Text,
  text: Text,
  dismissals: Dismissals,
  // It's only true of files from before "(a)" and a footnote's mark stopped counting as words.
  counts_marks_as_words: Bool = true,
}

pub Review is Json { is_saved = true }

pub fn Review.new(first_draft: Str, text: Str, take known: Dismissals) -> Review {
  Review { first_draft, text, dismissals: known, counts_marks_as_words: false }
}

// A document that began blank has no first draft until it's opened or saved with some text.
pub fn Review.first_draft_or(self, text: Str) -> Text {
  if is_blank(@first_draft) { text } else { @first_draft }
}

pub fn is_blank(text: Str) -> Bool { unicode.trim(text).is_empty() }

// Returns the text that was saved, with its dismissals as this version would have made them.
pub fn Review.document(self, house: Frozen<Style>) -> Document {
  var draft = Document.new(@text, house, @dismissals)
  if @counts_marks_as_words { leave_marks_out(edit draft) }
  draft
}

// An earlier version counted a list's marker such as "(a)", and a footnote's mark, among a long
// sentence's words. This dismisses each such sentence again, by the words that it has now.
fn leave_marks_out(edit draft: Document) {
  for anchor, dismissal in copy draft.dismissals.by_anchor {
    if anchor.kind is not :long or not draft.text.is_boundary(anchor.at) { continue }
    index = draft.found.sentences.partition_point(each => each.span.end <= anchor.at)
    sentence = (draft.found.sentences.get(index) else continue).span
    flagged_then = Span { start: anchor.at, end: sentence.end }

    // With a brace in place of its bracket, a footnote's mark is read as it was then.
    earlier_key = words.key(flagged_then.of(draft.text).replace("[", "\{"))
    if earlier_key != dismissal.flagged.replace("[", "\{") { continue }

    start = max(anchor.at, sentence.start)
    first = words.find(draft.text[start..sentence.end]).first() else continue
    flagged_now = Span { start: start + first.start, end: sentence.end }
    draft.restore(Warning { kind: :long, span: flagged_then })
    draft.dismiss(Warning { kind: :long, span: flagged_now }, dismissal.reason)
  }
}
