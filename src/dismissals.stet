// The warnings that a designer has dismissed, and why.
//
// A dismissal is anchored to the first byte of its flagged words, and follows that byte through
// every change. It hides a warning only while the same words are flagged there. So it outlasts a
// half-typed edit nearby, and never reaches the same words in another sentence.
//
// When a whole sentence is removed, its dismissals are set aside until it's put back somewhere.
import json { Json }
import unicode
import ./change { Change }
import ./findings { Kind, Warning }
import ./pairing
import ./passages { Identity, Passage }
import ./words

pub type Reason = Text where not unicode.trim(it).is_empty()

data Anchor { kind: Kind, at: Size }

// `flagged` is the key of the flagged words.
data Dismissal { flagged: Text, reason: Reason }

// A dismissal that's out of the text. `word` counts from the start of its sentence.
data Lifted { kind: Kind, word: Size, dismissal: Dismissal }

data SetAside { sentence: Identity, lifted: List<Lifted> }

pub type Dismissals { by_anchor: Map<Anchor, Dismissal> = Map(), set_aside: List<SetAside> = [] }

pub Dismissals is Json

pub fn Dismissals.new() -> Dismissals { Dismissals {} }

// For dismissals that were read from a file, which may have been edited by hand.
pub fn Dismissals.are_inside(self, text: Str) -> Bool {
  @by_anchor.all((anchor, _) => anchor.at < text.size)
    and @set_aside.all(
      each => each.lifted.all(lifted => lifted.word <= each.sentence.key.count(" "))
    )
}

fn anchor_of(warning: Warning) -> Anchor { Anchor { kind: warning.kind, at: warning.span.start } }

// Returns none unless the warning is dismissed.
pub fn Dismissals.reason(self, warning: Warning, text: Str) -> Reason? {
  // A warning is hidden just when it's the one that was dismissed, and still has the same words.
  claim match @by_anchor.get(Anchor { kind: warning.kind, at: warning.span.start }) {
    some(dismissal) if dismissal.flagged == words.key(warning.span.of(text)) =>
      result == dismissal.reason
    else => result is none
  }

  dismissal = try @by_anchor.get(anchor_of(warning))
  if dismissal.flagged == words.key(warning.span.of(text)) { dismissal.reason } else { none }
}

pub fn Dismissals.dismiss(edit self, warning: Warning, text: Str, reason: Reason) {
  claim @reason(warning, text) == reason

  // Dismissing one warning doesn't affect any other.
  claim every other: Warning {
    (other.kind == warning.kind and other.span.start == warning.span.start)
      or @reason(other, text) == (old self).reason(other, text)
  }

  @by_anchor[anchor_of(warning)] = Dismissal { flagged: words.key(warning.span.of(text)), reason }
}

pub fn Dismissals.restore(edit self, warning: Warning) {
  _ = @by_anchor.swap_remove(anchor_of(warning))
}

// `removed` has the whole sentences that the change takes out, and `inserted` those that it adds.
pub fn Dismissals.follow(edit self, change: Change, removed: [Passage], inserted: [Passage]) {
  lifted = removed.map(sentence => @lift(sentence))
  @by_anchor = shifted(@by_anchor, change)

  pairs = pairing.pair(removed, inserted, index => not lifted[index].is_empty())
  for from, to in pairs {
    for each in lifted[from] {
      word = pairing.word_after(each.word, removed[from], inserted[to]) else continue
      @place(each, inserted[to], word)
    }
  }

  for (index, sentence) in passages.identify(removed, Set.of(pairs.keys())) {
    if not lifted[index].is_empty() {
      @set_aside.push(SetAside { sentence, lifted: lifted[index] })
    }
  }

  for (index, sentence) in passages.identify(inserted, Set.of(pairs.values())) {
    latest = @set_aside.find_last_where(each => each.sentence == sentence) else continue
    for each in @set_aside.remove(latest).lifted { @place(each, inserted[index], each.word) }
  }
}

fn Dismissals.lift(self, sentence: Passage) -> List<Lifted> {
  var lifted = List<Lifted>()
  for word, at in sentence.word_starts {
    for kind in Kind.all {
      if @by_anchor.get(Anchor { kind, at }) is some(dismissal) {
        lifted.push(Lifted { kind, word, dismissal })
      }
    }
  }

  lifted
}

fn Dismissals.place(edit self, lifted: Lifted, sentence: Passage, word: Size) {
  @by_anchor[Anchor { kind: lifted.kind, at: sentence.word_starts[word] }] = lifted.dismissal
}

fn shifted(before: Map<Anchor, Dismissal>, change: Change) -> Map<Anchor, Dismissal> {
  // Each dismissal goes where its first byte does.
  claim every anchor, dismissal in before {
    if change.destination(anchor.at) is some(at) {
      result.get(Anchor { kind: anchor.kind, at }) == dismissal
    }
  }

  // None appears anywhere else.
  claim every moved, dismissal in result {
    any anchor, original in before {
      original == dismissal
        and anchor.kind == moved.kind
        and change.destination(anchor.at) == moved.at
    }
  }

  var after = Map<Anchor, Dismissal>()
  for anchor, dismissal in before {
    if change.destination(anchor.at) is some(at) {
      after[Anchor { kind: anchor.kind, at }] = dismissal
    }
  }

  after
}
