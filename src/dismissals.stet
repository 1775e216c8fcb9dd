// The warnings that a designer has dismissed, and why.
//
// A dismissal is anchored to the first byte of its flagged words, and follows that byte through
// every change. It hides a warning only while the same words are flagged there. So it outlasts a
// half-typed edit nearby, and never reaches the same words in another sentence.
import unicode
import ./change { Change }
import ./findings { Kind, Warning }
import ./words

pub type Reason = Text where not unicode.trim(it).is_empty()

data Anchor { kind: Kind, at: Size }

// `flagged` is the key of the flagged words.
data Dismissal { flagged: Text, reason: Reason }

pub type Dismissals { by_anchor: Map<Anchor, Dismissal> = Map() }

pub fn Dismissals.new() -> Dismissals { Dismissals {} }

fn anchor_of(warning: Warning) -> Anchor { Anchor { kind: warning.kind, at: warning.span.start } }

// Returns none unless the warning is dismissed.
pub fn Dismissals.reason(self, warning: Warning, text: Str) -> Reason? {
  // A warning is hidden just when it's the one that was dismissed, and still has the same words.
  claim match @by_anchor.get(Anchor { kind: warning.kind, at: warning.span.start }) {
    some(dismissal) if dismissal.flagged == words.key(warning.span.of(text)) =>
      result == dismissal.reason
    else => result is none
  }

  dismissal = try @by_anchor.get(anchor_of(warning))
  if dismissal.flagged == words.key(warning.span.of(text)) { dismissal.reason } else { none }
}

pub fn Dismissals.dismiss(edit self, warning: Warning, text: Str, reason: Reason) {
  claim @reason(warning, text) == reason

  // Dismissing one warning doesn't affect any other.
  claim every other: Warning {
    (other.kind == warning.kind and other.span.start == warning.span.start)
      or @reason(other, text) == (old self).reason(other, text)
  }

  @by_anchor[anchor_of(warning)] = Dismissal { flagged: words.key(warning.span.of(text)), reason }
}

pub fn Dismissals.restore(edit self, warning: Warning) {
  _ = @by_anchor.swap_remove(anchor_of(warning))
}

pub fn Dismissals.follow(edit self, change: Change) { @by_anchor = shifted(@by_anchor, change) }

fn shifted(before: Map<Anchor, Dismissal>, change: Change) -> Map<Anchor, Dismissal> {
  // Each dismissal goes where its first byte does.
  claim every anchor, dismissal in before {
    if change.destination(anchor.at) is some(at) {
      result.get(Anchor { kind: anchor.kind, at }) == dismissal
    }
  }

  // None appears anywhere else.
  claim every moved, dismissal in result {
    any anchor, original in before {
      original == dismissal
        and anchor.kind == moved.kind
        and change.destination(anchor.at) == moved.at
    }
  }

  var after = Map<Anchor, Dismissal>()
  for anchor, dismissal in before {
    if change.destination(anchor.at) is some(at) {
      after[Anchor { kind: anchor.kind, at }] = dismissal
    }
  }

  after
}
