// A text, with its warnings and dismissals kept up to date as it changes.
import ./change { Change }
import ./dismissals { Dismissals, Reason }
import ./findings { Findings, Warning }
import ./passages
import ./span { Span }
import ./style { Style }

pub type Document {
  pub readonly text: Text,
  pub readonly house: Frozen<Style>,
  pub readonly found: Findings,
  pub readonly dismissals: Dismissals,
}

pub fn Document.new(text: Str, house: Frozen<Style>) -> Document {
  Document { text, house, found: findings.check(text, house.value), dismissals: Dismissals.new() }
}

pub fn Document.apply(edit self, change: Change) {
  removed = passages.within(@text, @found.sentences, change.removed)
  inserted = passages.inserted_by(change, @house.value)
  @dismissals.follow(change, removed, inserted)
  change.apply(edit @text)
  @found = findings.check(@text, @house.value)
}

pub fn Document.replace_all(edit self, text: Str) {
  @apply(Change { removed: Span { start: 0, end: @text.size }, inserted: text })
}

// Returns none unless the warning is dismissed.
pub fn Document.reason(self, warning: Warning) -> Reason? { @dismissals.reason(warning, @text) }

pub fn Document.is_open(self, warning: Warning) -> Bool { @reason(warning) is none }

pub fn Document.dismiss(edit self, warning: Warning, reason: Reason) {
  @dismissals.dismiss(warning, @text, reason)
}

pub fn Document.restore(edit self, warning: Warning) { @dismissals.restore(warning) }
