// The warnings that a designer has dismissed, and why.
//
// A dismissal is anchored to the first byte of its flagged words, and follows that byte through
// every change. It hides a warning only while the same words are flagged there. So it outlasts a
// half-typed edit nearby, and never reaches the same words in another sentence.
//
// When a whole sentence is removed, its dismissals are set aside until it's put back somewhere.
// Two sentences can have the same words, so the clipboard remembers whose dismissals are its own.
// Text that comes from anywhere else can only be recognised by its words.
import json { Json }
import unicode
import ./change { Change }
import ./findings { Kind, Warning }
import ./pairing
import ./passages { Identity, Passage }
import ./span { Span }
import ./words

pub type Reason = Text where not unicode.trim(it).is_empty()

data Anchor { kind: Kind, at: Size }

// `flagged` is the key of the flagged words.
data Dismissal { flagged: Text, reason: Reason }

// A dismissal that's out of the text. `word` counts from the start of its sentence.
data Lifted { kind: Kind, word: Size, dismissal: Dismissal }

data SetAside { sentence: Identity, lifted: List<Lifted> }

// It doesn't matter which other sentences each was removed with.
fn SetAside.is_like(self, other: SetAside) -> Bool {
  @sentence.key == other.sentence.key and @lifted == other.lifted
}

pub type Dismissals { by_anchor: Map<Anchor, Dismissal> = Map(), set_aside: List<SetAside> = [] }

pub Dismissals is Json

// `sentence` is what will be set aside if the dismissal's sentence is removed.
data Carried { dismissal: Dismissal, sentence: SetAside }

// What was cut or copied. Its anchors count from the start of its own text.
pub type Clipping {
  pub readonly text: Text = "",
  sentences: List<SetAside> = [],
  carried: Map<Anchor, Carried> = Map(),
}

pub fn Clipping.empty() -> Clipping { Clipping {} }

pub fn Dismissals.new() -> Dismissals { Dismissals {} }

// For dismissals that were read from a file, which may have been edited by hand.
pub fn Dismissals.are_inside(self, text: Str) -> Bool {
  @by_anchor.all((anchor, _) => anchor.at < text.size)
    and @set_aside.all(
      each => each.lifted.all(lifted => lifted.word <= each.sentence.key.count(" "))
    )
}

fn anchor_of(warning: Warning) -> Anchor { Anchor { kind: warning.kind, at: warning.span.start } }

// Returns none unless the warning is dismissed.
pub fn Dismissals.reason(self, warning: Warning, text: Str) -> Reason? {
  // A warning is hidden just when it's the one that was dismissed, and still has the same words.
  claim match @by_anchor.get(Anchor { kind: warning.kind, at: warning.span.start }) {
    some(dismissal) if dismissal.flagged == words.key(warning.span.of(text)) =>
      result == dismissal.reason
    else => result is none
  }

  dismissal = try @by_anchor.get(anchor_of(warning))
  if dismissal.flagged == words.key(warning.span.of(text)) { dismissal.reason } else { none }
}

pub fn Dismissals.dismiss(edit self, warning: Warning, text: Str, reason: Reason) {
  claim @reason(warning, text) == reason

  // Dismissing one warning doesn't affect any other.
  claim every other: Warning {
    (other.kind == warning.kind and other.span.start == warning.span.start)
      or @reason(other, text) == (old self).reason(other, text)
  }

  @by_anchor[anchor_of(warning)] = Dismissal { flagged: words.key(warning.span.of(text)), reason }
}

pub fn Dismissals.restore(edit self, warning: Warning) {
  _ = @by_anchor.swap_remove(anchor_of(warning))
}

// `sentences` are those that are wholly inside `place`.
pub fn Dismissals.clip(self, text: Str, place: Span, sentences: [Passage]) -> Clipping {
  var clipping = Clipping { text: place.of(text), sentences: @lift_all(sentences) }
  for index, sentence in sentences {
    for each in clipping.sentences[index].lifted {
      anchor = Anchor { kind: each.kind, at: sentence.word_starts[each.word] - place.start }
      clipping.carried[anchor] = Carried {
        dismissal: each.dismissal,
        sentence: clipping.sentences[index],
      }
    }
  }

  clipping
}

pub fn Dismissals.cut(edit self, text: Str, place: Span, sentences: [Passage]) -> Clipping {
  clipping = @clip(text, place, sentences)
  @put_aside(clipping.sentences)
  @by_anchor = shifted(@by_anchor, Change.deletion(place))
  clipping
}

// A sentence that isn't set aside is still in the text, so what's pasted is a copy of it, and has
// no dismissals.
pub fn Dismissals.paste(edit self, at: Size, clipping: Clipping) {
  @by_anchor = shifted(@by_anchor, Change.insertion(at, clipping.text))
  for anchor, each in clipping.carried {
    if @set_aside.any(removed => removed.is_like(each.sentence)) {
      @by_anchor[Anchor { kind: anchor.kind, at: at + anchor.at }] = each.dismissal
    }
  }

  for sentence in clipping.sentences {
    if @set_aside.find_last_where(each => each.is_like(sentence)) is some(latest) {
      _ = @set_aside.remove(latest)
    }
  }
}

// For any change but a cut or a paste. `removed` has the whole sentences that it takes out, and
// `inserted` those that it adds.
pub fn Dismissals.follow(edit self, change: Change, removed: [Passage], inserted: [Passage]) {
  lifted = removed.map(sentence => @lift(sentence))
  pairs = pairing.pair(removed, inserted, index => not lifted[index].is_empty())
  @put_aside(@lift_all(passages.except(removed, Set.of(pairs.keys()))))
  @by_anchor = shifted(@by_anchor, change)

  for from, to in pairs {
    for each in lifted[from] {
      word = pairing.word_after(each.word, removed[from], inserted[to]) else continue
      @place(each, inserted[to], word)
    }
  }

  arrivals = passages.except(inserted, Set.of(pairs.values()))
  for index, sentence in passages.identify(arrivals) {
    latest = @set_aside.find_last_where(each => each.sentence == sentence) else continue
    for each in @set_aside.remove(latest).lifted { @place(each, arrivals[index], each.word) }
  }
}

// A sentence with no dismissals is kept too if its twin is already there, or it would come back
// with the twin's.
fn Dismissals.put_aside(edit self, sentences: [SetAside]) {
  for each in sentences {
    if not each.lifted.is_empty() or @set_aside.any(twin => twin.sentence == each.sentence) {
      @set_aside.push(each)
    }
  }
}

fn Dismissals.lift_all(self, sentences: [Passage]) -> List<SetAside> {
  identities = passages.identify(sentences)
  List.filled_by(sentences.size, index => SetAside {
    sentence: identities[index],
    lifted: @lift(sentences[index]),
  })
}

fn Dismissals.lift(self, sentence: Passage) -> List<Lifted> {
  var lifted = List<Lifted>()
  for word, at in sentence.word_starts {
    for kind in Kind.all {
      if @by_anchor.get(Anchor { kind, at }) is some(dismissal) {
        lifted.push(Lifted { kind, word, dismissal })
      }
    }
  }

  lifted
}

fn Dismissals.place(edit self, lifted: Lifted, sentence: Passage, word: Size) {
  @by_anchor[Anchor { kind: lifted.kind, at: sentence.word_starts[word] }] = lifted.dismissal
}

fn shifted(before: Map<Anchor, Dismissal>, change: Change) -> Map<Anchor, Dismissal> {
  // Each dismissal goes where its first byte does.
  claim every anchor, dismissal in before {
    if change.destination(anchor.at) is some(at) {
      result.get(Anchor { kind: anchor.kind, at }) == dismissal
    }
  }

  // None appears anywhere else.
  claim every moved, dismissal in result {
    any anchor, original in before {
      original == dismissal
        and anchor.kind == moved.kind
        and change.destination(anchor.at) == moved.at
    }
  }

  var after = Map<Anchor, Dismissal>()
  for anchor, dismissal in before {
    if change.destination(anchor.at) is some(at) {
      after[Anchor { kind: anchor.kind, at }] = dismissal
    }
  }

  after
}
