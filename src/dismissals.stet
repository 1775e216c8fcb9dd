// The warnings that a designer has dismissed, and why.
//
// A dismissal is anchored to the first byte of its flagged words, and follows that byte through
// every change. It hides a warning only while the same words are flagged there. So it outlasts a
// half-typed edit nearby, and never reaches the same words in another sentence. The files in
// dismissals/ deal with the edits that take that byte away.
part dismissals/set_aside, dismissals/clipboard, dismissals/following, dismissals/first_letters
part proofs/dismissals

import json { Json }
import unicode
import ./change { Change }
import ./findings { Kind, Warning }
import ./pairing
import ./passages { Identity, Passage }
import ./respacing { Respacing }
import ./rewording
import ./span { Span }
import ./words

pub type Reason = Text where not unicode.trim(it).is_empty()

pub data Anchor { kind: Kind, at: Size }

// `flagged` is the key of the flagged words.
pub data Dismissal { flagged: Text, reason: Reason }

pub type Dismissals {
  pub readonly by_anchor: Map<Anchor, Dismissal> = Map(),
  // The sentences that have left the text, with the latest last.
  set_aside: List<SentenceDismissals> = [],
  // These have had something typed between their first letter and the rest.
  unfinished_retypings: List<Retyping> = [],
}

pub Dismissals is Json { unfinished_retypings as "parted" }

// The dismissal of this kind that's anchored at this offset.
pub spec fn Dismissals.at(self, kind: Kind, at: Int) -> Dismissal? {
  if 0 <= at <= Size.largest() { @by_anchor.get(Anchor { kind, at }) } else { none }
}

// Outside the inserted text, each byte has just the dismissals that it had before the change.
pub spec fn Dismissals.are_shifted(self, before: Dismissals, change: Change) -> Bool {
  growth = change.inserted.size - (change.removed.end - change.removed.start)
  every anchor: Anchor {
    (anchor.at >= change.removed.start
        or @at(anchor.kind, anchor.at) == before.at(anchor.kind, anchor.at))
      and (anchor.at < change.removed.end
        or @at(anchor.kind, anchor.at + growth) == before.at(anchor.kind, anchor.at))
  }
}

pub fn Dismissals.new() -> Dismissals { Dismissals {} }

// For dismissals that were read from a file, which may have been edited by hand.
pub fn Dismissals.are_inside(self, text: Str) -> Bool {
  @by_anchor.all((anchor, _) => anchor.at < text.size)
    and @unfinished_retypings.all(
      each => text.is_boundary(each.anchor.at) and text.is_boundary(each.rest)
    )
    and @set_aside.all(each => each.by_word.all(held => held.word <= each.sentence.key.count(" ")))
}

fn anchor_of(warning: Warning) -> Anchor { Anchor { kind: warning.kind, at: warning.span.start } }

// Returns none unless the warning is dismissed.
pub fn Dismissals.reason(self, warning: Warning, text: Str) -> Reason? {
  // A warning is hidden just when it's the one that was dismissed, and still has the same words.
  claim match @by_anchor.get(Anchor { kind: warning.kind, at: warning.span.start }) {
    some(dismissal) if dismissal.flagged == words.key(warning.span.of(text)) =>
      result == dismissal.reason
    else => result is none
  }

  dismissal = try @by_anchor.get(anchor_of(warning))
  if dismissal.flagged == words.key(warning.span.of(text)) { dismissal.reason } else { none }
}

pub fn Dismissals.dismiss(edit self, warning: Warning, text: Str, reason: Reason) {
  claim @reason(warning, text) == reason

  // Dismissing one warning doesn't affect any other.
  claim every other: Warning {
    (other.kind == warning.kind and other.span.start == warning.span.start)
      or @reason(other, text) == (old self).reason(other, text)
  }

  @by_anchor[anchor_of(warning)] = Dismissal { flagged: words.key(warning.span.of(text)), reason }
}

pub fn Dismissals.restore(edit self, warning: Warning) {
  _ = @by_anchor.swap_remove(anchor_of(warning))
}

// The words are all still there, so each dismissal just goes where its first byte does.
pub fn Dismissals.respace(edit self, respacing: Respacing) {
  claim @are_respaced(old self, respacing)

  var moved = Map<Anchor, Dismissal>()
  for anchor, dismissal in @by_anchor {
    if respacing.destination(anchor.at) is some(at) {
      moved[Anchor { kind: anchor.kind, at }] = dismissal
    }
  }

  @by_anchor = moved
  @unfinished_retypings = @unfinished_retypings.filter_map(each => Retyping {
    ..each,
    anchor: Anchor { ..each.anchor, at: try respacing.destination(each.anchor.at) },
    rest: try respacing.destination(each.rest),
  })
}

// Each byte that's kept has just the dismissals that it had.
pub spec fn Dismissals.are_respaced(self, before: Dismissals, respacing: Respacing) -> Bool {
  every from: Anchor {
    every to: Size {
      if respacing.moves(from.at, to) { @at(from.kind, to) == before.at(from.kind, from.at) }
    }
  }
}

fn Dismissals.shift(edit self, change: Change) {
  claim @are_shifted(old self, change)
  claim every anchor: Anchor {
    anchor.at >= change.inserted.size or @at(anchor.kind, change.removed.start + anchor.at) is none
  }

  @by_anchor = shifted(@by_anchor, change)
}

fn shifted(before: Map<Anchor, Dismissal>, change: Change) -> Map<Anchor, Dismissal> {
  claim every anchor, _ in before { change.destination(anchor.at) returns _ }

  // Each dismissal goes where its first byte does.
  claim every anchor, dismissal in before {
    if change.destination(anchor.at) is some(at) {
      result.get(Anchor { kind: anchor.kind, at }) == dismissal
    }
  }

  // None appears anywhere else.
  claim every moved, dismissal in result {
    any anchor, original in before {
      original == dismissal
        and anchor.kind == moved.kind
        and change.destination(anchor.at) == moved.at
    }
  }

  var after = Map<Anchor, Dismissal>()
  for anchor, dismissal in before {
    if change.destination(anchor.at) is some(at) {
      after[Anchor { kind: anchor.kind, at }] = dismissal
    }
  }

  after
}
