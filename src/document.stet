// A text, with its warnings and dismissals kept up to date as it changes.
part proofs/document

import ./articles
import ./change { Change }
import ./dismissals { Clipping, Dismissals, Reason }
import ./findings { Excerpt, Findings, Kind, Sentence, Warning }
import ./passages { Passage }
import ./respacing { Respacing }
import ./span { Span }
import ./style { Style }
import ./words

pub type Document {
  pub readonly text: Text,
  pub readonly house: Frozen<Style>,
  pub readonly found: Findings,
  pub readonly dismissals: Dismissals,
}
  // The warnings are never out of date.
  claim @found.describes(@text, @house.value)

pub fn Document.new(
  text: Str,
  house: Frozen<Style>,
  take known: Dismissals = Dismissals.new(),
) -> Document {
  Document { text, house, found: findings.check(text, house.value), dismissals: known }
}

pub fn Document.apply(edit self, change: Change) {
  claim change.turns(old @text, @text) and @has_followed(old self, change)
  claim if change.inserted.is_empty() { @dismissals.awaits_as_much_as(old @dismissals) }

  removed = passages.within(@text, @found, change.removed)
  parts = passages.parts_within(@text, @found.sentences, change.removed, @house.value)
  inserted = passages.inserted_by(change, @text, @found, @house.value)
  @make(change, (edit known, _) => known.follow(change, removed, parts, inserted))
}

// Makes a change, and has `move_dismissals` take them along, given the text as it was. That could
// drop one whose first letter is being retyped, so those are noted first, and anchored again last.
fn Document.make<R: Owned>(
  edit self,
  change: Change,
  move_dismissals: fn(edit Dismissals, Str) -> R,
) -> R {
  retypings = @dismissals.retypings_at(@text, change.removed.end)
  outcome = move_dismissals(edit @dismissals, @text)
  @change_text(change)
  @dismissals.reanchor(retypings, change, @text)
  outcome
}

// Returns the sentences, and the parts of sentences, that take their reasons along from `place`.
fn Document.movable(self, place: Span) -> List<Passage> {
  passages.within(@text, @found, place)
    + passages.parts_within(@text, @found.sentences, place, @house.value)
}

pub fn Document.clip(self, place: Span) -> Clipping {
  @dismissals.clip(@text, place, @movable(place))
}

pub fn Document.cut(edit self, place: Span) -> Clipping {
  claim Change.deletion(place).turns(old @text, @text)
  claim @has_followed(old self, Change.deletion(place)) and @dismissals.awaits(result)
  claim result.is_from(old @dismissals, old @text, place, (old self).movable(place))
  claim (old self).movable(place) returns _

  movable = @movable(place)
  @make(Change.deletion(place), (edit known, text) => known.cut(text, place, movable))
}

pub fn Document.paste(edit self, at: Size, clipping: Clipping) {
  claim Change.insertion(at, clipping.text).turns(old @text, @text)
  claim @has_followed(old self, Change.insertion(at, clipping.text))
  claim @dismissals.have_pasted_into(@text, old @dismissals, at, clipping)

  @make(Change.insertion(at, clipping.text), (edit known, _) => known.paste(at, clipping))
}

pub fn Document.respace(edit self, respacing: Respacing) {
  claim respacing.change.turns(old @text, @text)
  claim @dismissals.are_respaced(old @dismissals, respacing)

  @dismissals.respace(respacing)
  @change_text(respacing.change)
}

// Makes a change that leads back to another version, whose dismissals are known.
pub fn Document.revert(edit self, change: Change, take known: Dismissals) {
  @dismissals = known
  @change_text(change)
}

fn Document.change_text(edit self, change: Change) {
  change.apply(edit @text)
  @found = @found.after(change, @text, @house.value)
}

pub fn Document.replace_all(edit self, text: Str) {
  @apply(Change { removed: Span { start: 0, end: @text.size }, inserted: text })
}

// Returns none unless the warning is dismissed.
pub fn Document.reason(self, warning: Warning) -> Reason? { @dismissals.reason(warning, @text) }

pub fn Document.is_open(self, warning: Warning) -> Bool { @reason(warning) is none }

pub fn Document.open_count(self, kind: Kind) -> Size {
  @found.warnings.count(warning => warning.kind == kind and @is_open(warning))
}

pub fn Document.dismissed_count(self) -> Size {
  @found.warnings.count(warning => not @is_open(warning))
}

pub fn Document.suggestions(self, warning: Warning) -> List<Text> {
  if warning.kind is not :jargon { return [] }
  @house.value.simpler_than(warning.span.of(@text), ends_passive: @ends_passive(warning))
}

// Says whether the warning's first word is the last of a likely passive, open or dismissed.
fn Document.ends_passive(self, warning: Warning) -> Bool {
  start = warning.span.start
  word_end = start + words.find(warning.span.of(@text))[0].end
  sentence = @sentence_of(warning)

  // The report asks this of every warning, so only those earlier in the sentence are searched.
  from = @found.warnings.partition_point(each => each.span.start < sentence.span.start)
  to = @found.warnings.partition_point(each => each.span.start < start)
  @found.warnings[from..to].any(each => each.kind is :passive and each.span.end == word_end)
}

// Returns the change that makes the article before the flagged words fit `simpler`, if it needs
// one. It only adds or removes an "n", since a dismissal may be anchored at the first letter.
pub fn Document.article_change(self, warning: Warning, simpler: Str) -> Change? {
  claim if result is some(change) {
    articles.changes_just_the_n(change, @text, warning.span.start)
  }

  article = try articles.find_before(@text, @sentence_of(warning).span, warning.span.start)
  removed = Span { start: article.start + 1, end: article.end }
  inserted = @house.articles.before(simpler)
    .ending(article.of(@text), is_before_capitals: words.is_in_capitals(warning.span.of(@text)))
  if inserted == removed.of(@text) { none } else { Change { removed, inserted } }
}

pub fn Document.dismiss(edit self, warning: Warning, reason: Reason) {
  @dismissals.dismiss(warning, @text, reason)
}

pub fn Document.restore(edit self, warning: Warning) { @dismissals.restore(warning) }

// Returns the sentence at this offset, or the one that ends just before it on the same line.
pub fn Document.sentence_at(self, at: Size) -> Sentence? {
  started = @found.sentences.partition_point(each => each.span.start <= at)
  sentence = try @found.sentences.get(started - 1)
  if at <= sentence.span.end or @text[sentence.span.end..at].bytes.all(byte => byte == ' ') {
    sentence
  } else {
    none
  }
}

pub fn Document.sentence_of(self, warning: Warning) -> Sentence {
  @sentence_at(warning.span.start) else panic("every warning is in a sentence")
}
