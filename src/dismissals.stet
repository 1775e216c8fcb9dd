// The warnings that a designer has dismissed, and why.
//
// A dismissal is anchored to the first byte of its flagged words, and follows that byte through
// every change. It hides a warning only while the same words are flagged there. So it outlasts a
// half-typed edit nearby, and never reaches the same words in another sentence. first_letters.stet
// deals with an edit to that first letter itself.
//
// When a whole sentence is removed, its dismissals are set aside until it's put back somewhere.
// Two sentences can have the same words, so the clipboard remembers whose dismissals are its own.
// Text that comes from anywhere else can only be recognised by its words. The parts of a sentence
// that an abbreviation divides are set aside too, but only the clipboard brings those back.
part first_letters, proofs/dismissals

import json { Json }
import unicode
import ./change { Change }
import ./findings { Kind, Warning }
import ./pairing
import ./passages { Identity, Passage }
import ./respacing { Respacing }
import ./rewording
import ./span { Span }
import ./words

pub type Reason = Text where not unicode.trim(it).is_empty()

pub data Anchor { kind: Kind, at: Size }

// `flagged` is the key of the flagged words.
pub data Dismissal { flagged: Text, reason: Reason }

// A dismissal that's placed by its word, which counts from the start of its sentence, and not by an
// anchor. So it can leave the text and come back.
data WordDismissal { kind: Kind, word: Size, dismissal: Dismissal }

// A sentence's words, and all of its dismissals.
data SentenceDismissals { sentence: Identity, by_word: List<WordDismissal> }

SentenceDismissals is Json { by_word as "lifted" }

// It doesn't matter which other sentences each was removed with.
fn SentenceDismissals.is_like(self, other: SentenceDismissals) -> Bool {
  @sentence.key == other.sentence.key and @by_word == other.by_word
}

pub type Dismissals {
  pub readonly by_anchor: Map<Anchor, Dismissal> = Map(),
  // The sentences that have left the text, with the latest last.
  set_aside: List<SentenceDismissals> = [],
  // These have had something typed between their first letter and the rest.
  unfinished_retypings: List<Retyping> = [],
}

pub Dismissals is Json { unfinished_retypings as "parted" }

// A dismissal on the clipboard. `sentence` is what will be set aside if its sentence is removed.
data ClippedDismissal { dismissal: Dismissal, sentence: SentenceDismissals }

// What was cut or copied. Its anchors count from the start of its own text.
pub type Clipping {
  pub readonly text: Text = "",
  sentences: List<SentenceDismissals> = [],
  by_anchor: Map<Anchor, ClippedDismissal> = Map(),
}
  claim every anchor, _ in @by_anchor { anchor.at < @text.size }

pub fn Clipping.empty() -> Clipping { Clipping {} }

// The dismissal of this kind that's anchored at this offset.
pub spec fn Dismissals.at(self, kind: Kind, at: Int) -> Dismissal? {
  if 0 <= at <= Size.largest() { @by_anchor.get(Anchor { kind, at }) } else { none }
}

pub spec fn Clipping.at(self, kind: Kind, at: Int) -> Dismissal? {
  if 0 <= at <= Size.largest() { @by_anchor.get(Anchor { kind, at })?.dismissal } else { none }
}

// Every sentence that the clipping has a dismissal for is out of the text.
pub spec fn Dismissals.awaits(self, clipping: Clipping) -> Bool {
  every _, each in clipping.by_anchor {
    any removed in @set_aside { removed.is_like(each.sentence) }
  }
}

pub spec fn Dismissals.awaits_as_much_as(self, before: Dismissals) -> Bool {
  every each in before.set_aside { @set_aside.has(each) }
}

// Outside the inserted text, each byte has just the dismissals that it had before the change.
pub spec fn Dismissals.are_shifted(self, before: Dismissals, change: Change) -> Bool {
  growth = change.inserted.size - (change.removed.end - change.removed.start)
  every anchor: Anchor {
    (anchor.at >= change.removed.start
        or @at(anchor.kind, anchor.at) == before.at(anchor.kind, anchor.at))
      and (anchor.at < change.removed.end
        or @at(anchor.kind, anchor.at + growth) == before.at(anchor.kind, anchor.at))
  }
}

pub fn Dismissals.new() -> Dismissals { Dismissals {} }

// For dismissals that were read from a file, which may have been edited by hand.
pub fn Dismissals.are_inside(self, text: Str) -> Bool {
  @by_anchor.all((anchor, _) => anchor.at < text.size)
    and @unfinished_retypings.all(
      each => text.is_boundary(each.anchor.at) and text.is_boundary(each.rest)
    )
    and @set_aside.all(each => each.by_word.all(held => held.word <= each.sentence.key.count(" ")))
}

fn anchor_of(warning: Warning) -> Anchor { Anchor { kind: warning.kind, at: warning.span.start } }

// Returns none unless the warning is dismissed.
pub fn Dismissals.reason(self, warning: Warning, text: Str) -> Reason? {
  // A warning is hidden just when it's the one that was dismissed, and still has the same words.
  claim match @by_anchor.get(Anchor { kind: warning.kind, at: warning.span.start }) {
    some(dismissal) if dismissal.flagged == words.key(warning.span.of(text)) =>
      result == dismissal.reason
    else => result is none
  }

  dismissal = try @by_anchor.get(anchor_of(warning))
  if dismissal.flagged == words.key(warning.span.of(text)) { dismissal.reason } else { none }
}

pub fn Dismissals.dismiss(edit self, warning: Warning, text: Str, reason: Reason) {
  claim @reason(warning, text) == reason

  // Dismissing one warning doesn't affect any other.
  claim every other: Warning {
    (other.kind == warning.kind and other.span.start == warning.span.start)
      or @reason(other, text) == (old self).reason(other, text)
  }

  @by_anchor[anchor_of(warning)] = Dismissal { flagged: words.key(warning.span.of(text)), reason }
}

pub fn Dismissals.restore(edit self, warning: Warning) {
  _ = @by_anchor.swap_remove(anchor_of(warning))
}

// `sentences` are those, and the parts of others, that are wholly inside `place`.
pub fn Dismissals.clip(self, text: Str, place: Span, sentences: [Passage]) -> Clipping {
  proved require every each in sentences { each.is_inside(place.start, place.end) }
  claim result.is_from(self, text, place, sentences)
  claim every _, each in result.by_anchor {
    result.sentences.has(each.sentence) and not each.sentence.by_word.is_empty()
  }

  held = @in_sentences(sentences)
  var by_anchor = Map<Anchor, ClippedDismissal>()
  for index, sentence in sentences {
    invariant every anchor, each in by_anchor {
      anchor.at < place.end - place.start
        and @at(anchor.kind, place.start + anchor.at) == each.dismissal
        and held.has(each.sentence)
        and not each.sentence.by_word.is_empty()
    }

    invariant every done in 0..index {
      every each in held[done].by_word {
        by_anchor.has(Anchor {
          kind: each.kind,
          at: sentences[done].word_starts[each.word] - place.start,
        })
      }
    }

    for count, each in held[index].by_word {
      invariant every anchor, other in by_anchor {
        anchor.at < place.end - place.start
          and @at(anchor.kind, place.start + anchor.at) == other.dismissal
          and held.has(other.sentence)
          and not other.sentence.by_word.is_empty()
      }

      invariant every done in 0..index {
        every other in held[done].by_word {
          by_anchor.has(Anchor {
            kind: other.kind,
            at: sentences[done].word_starts[other.word] - place.start,
          })
        }
      }

      invariant every other in held[index].by_word[..count] {
        by_anchor.has(Anchor {
          kind: other.kind,
          at: sentence.word_starts[other.word] - place.start,
        })
      }

      anchor = Anchor { kind: each.kind, at: sentence.word_starts[each.word] - place.start }
      by_anchor[anchor] = ClippedDismissal { dismissal: each.dismissal, sentence: held[index] }
    }
  }

  Clipping { text: place.of(text), sentences: held, by_anchor }
}

// It has the text of `place`, the dismissals of each word of `sentences`, and none from elsewhere.
pub spec fn Clipping.is_from(
  self,
  source: Dismissals,
  text: Str,
  place: Span,
  sentences: [Passage],
) -> Bool {
  place.end <= text.size
    and @text.bytes == text.bytes[place.start..place.end]
    and (every anchor, each in @by_anchor {
      source.at(anchor.kind, place.start + anchor.at) == each.dismissal
    })
    and every sentence in sentences {
      every at in sentence.word_starts {
        every kind: Kind {
          place.start <= at
            and (not sentence.takes_reasons(kind)
              or @at(kind, at - place.start) == source.at(kind, at))
        }
      }
    }
}

pub fn Dismissals.cut(edit self, text: Str, place: Span, sentences: [Passage]) -> Clipping {
  proved require every each in sentences { each.is_inside(place.start, place.end) }
  claim result.is_from(old self, text, place, sentences) and @awaits(result)
  claim @are_shifted(old self, Change.deletion(place))

  clipping = @clip(text, place, sentences)
  @put_aside(clipping.sentences)
  @shift(Change.deletion(place))
  clipping
}

// A sentence that isn't set aside is still in the text, so what's pasted is a copy of it, and has
// no dismissals.
pub fn Dismissals.paste(edit self, at: Size, clipping: Clipping) {
  claim @have_pasted(old self, at, clipping)

  @shift(Change.insertion(at, clipping.text))
  for anchor, each in clipping.by_anchor {
    invariant @are_shifted(old self, Change.insertion(at, clipping.text))
    invariant every other: Anchor {
      if other.at < clipping.text.size {
        @at(other.kind, at + other.at) == clipping.at(other.kind, other.at)
          or (@at(other.kind, at + other.at) is none
            and (_rest.has(other) or not (old self).awaits(clipping)))
      }
    }

    if @set_aside.any(removed => removed.is_like(each.sentence)) {
      @by_anchor[Anchor { kind: anchor.kind, at: at + anchor.at }] = each.dismissal
    }
  }

  for sentence in clipping.sentences {
    if @set_aside.find_last_where(each => each.is_like(sentence)) is some(latest) {
      _ = @set_aside.remove(latest)
    }
  }
}

// The pasted text has no dismissal but its own, and has them all if its sentences were cut.
pub spec fn Dismissals.have_pasted(self, before: Dismissals, at: Size, clipping: Clipping) -> Bool {
  @are_shifted(before, Change.insertion(at, clipping.text)) and every anchor: Anchor {
    anchor.at >= clipping.text.size
      or @at(anchor.kind, at + anchor.at) == clipping.at(anchor.kind, anchor.at)
      or (@at(anchor.kind, at + anchor.at) is none and not before.awaits(clipping))
  }
}

// For any change but a cut or a paste. `removed` has the whole sentences that it takes out,
// `parts` the parts of others, and `inserted` the whole sentences that it adds.
pub fn Dismissals.follow(
  edit self,
  change: Change,
  removed: [Passage],
  parts: [Passage],
  inserted: [Passage],
) {
  proved require every each in inserted {
    each.is_inside(change.removed.start, change.removed.start + change.inserted.size)
  }

  claim @are_shifted(old self, change)

  // A deletion between a cut and its paste doesn't cost the clipboard its reasons.
  claim if inserted.is_empty() { @awaits_as_much_as(old self) }

  held = removed.map(sentence => @in_sentence(sentence))
  pairs = pairing.pair(removed, inserted, index => not held[index].is_empty())
  @put_aside(@in_sentences(passages.except(removed, Set.of(pairs.keys())) + parts))
  @shift(change)

  for from, to in pairs {
    for each in reworded(held[from], removed[from], inserted[to]) { @place(each, inserted[to]) }
  }

  arrivals = passages.except(inserted, Set.of(pairs.values()))
  for index, sentence in passages.identify(arrivals) {
    invariant @are_shifted(old self, change)
    invariant if inserted.is_empty() {
      every each in old @set_aside { @set_aside.has(each) }
    }

    latest = @set_aside.find_last_where(each => each.sentence == sentence) else continue
    for each in @set_aside.remove(latest).by_word {
      invariant @are_shifted(old self, change)

      @place(each, arrivals[index])
    }
  }
}

// Finds each dismissal's word after a rewording. Words that are flagged once, before and after,
// leave no doubt. They come last, so that a guess at another's place can't displace them.
fn reworded(held: [WordDismissal], before: Passage, after: Passage) -> List<WordDismissal> {
  var guessed = List<WordDismissal>(), certain = List<WordDismissal>()
  for each in held {
    if before.only_flagged_at(each.kind, each.dismissal.flagged) == each.word
        and after.only_flagged_at(each.kind, each.dismissal.flagged) is some(word) {
      certain.push(WordDismissal { ..each, word })
    } else if rewording.word_after(each.word, before, after) is some(word) {
      guessed.push(WordDismissal { ..each, word })
    }
  }

  guessed + certain
}

// The words are all still there, so each dismissal just goes where its first byte does.
pub fn Dismissals.respace(edit self, respacing: Respacing) {
  claim @are_respaced(old self, respacing)

  var moved = Map<Anchor, Dismissal>()
  for anchor, dismissal in @by_anchor {
    if respacing.destination(anchor.at) is some(at) {
      moved[Anchor { kind: anchor.kind, at }] = dismissal
    }
  }

  @by_anchor = moved
  @unfinished_retypings = @unfinished_retypings.filter_map(each => Retyping {
    ..each,
    anchor: Anchor { ..each.anchor, at: try respacing.destination(each.anchor.at) },
    rest: try respacing.destination(each.rest),
  })
}

// Each byte that's kept has just the dismissals that it had.
pub spec fn Dismissals.are_respaced(self, before: Dismissals, respacing: Respacing) -> Bool {
  every from: Anchor {
    every to: Size {
      if respacing.moves(from.at, to) { @at(from.kind, to) == before.at(from.kind, from.at) }
    }
  }
}

// A sentence with no dismissals is kept too if its twin is already there, or it would come back
// with the twin's.
fn Dismissals.put_aside(edit self, sentences: [SentenceDismissals]) {
  claim every each in old @set_aside { @set_aside.has(each) }
  claim every each in sentences { each.by_word.is_empty() or @set_aside.has(each) }

  for each in sentences {
    if not each.by_word.is_empty() or @set_aside.any(twin => twin.sentence == each.sentence) {
      @set_aside.push(each)
    }
  }
}

fn Dismissals.in_sentences(self, sentences: [Passage]) -> List<SentenceDismissals> {
  claim result.size == sentences.size
  claim every index, sentence in sentences { @are_in_sentence(result[index].by_word, sentence) }

  identities = passages.identify(sentences)
  List.filled_by(sentences.size, index => SentenceDismissals {
    sentence: identities[index],
    by_word: @in_sentence(sentences[index]),
  })
}

fn Dismissals.in_sentence(self, sentence: Passage) -> List<WordDismissal> {
  claim @are_in_sentence(result, sentence)

  var held = List<WordDismissal>()
  for word, at in sentence.word_starts {
    for kind in Kind.all {
      if sentence.takes_reasons(kind) and @by_anchor.get(Anchor { kind, at }) is some(dismissal) {
        held.push(WordDismissal { kind, word, dismissal })
      }
    }
  }

  held
}

// The list has just the dismissals of the sentence's words.
spec fn Dismissals.are_in_sentence(self, held: [WordDismissal], sentence: Passage) -> Bool {
  (every each in held {
    sentence.word_starts.get(each.word) is some(at) and @at(each.kind, at) == each.dismissal
  })
    and every word, at in sentence.word_starts {
      every kind: Kind {
        @at(kind, at) is none
          or not sentence.takes_reasons(kind)
          or any each in held { each.kind == kind and each.word == word }
      }
    }
}

fn Dismissals.place(edit self, held: WordDismissal, sentence: Passage) {
  @by_anchor[Anchor { kind: held.kind, at: sentence.word_starts[held.word] }] = held.dismissal
}

fn Dismissals.shift(edit self, change: Change) {
  claim @are_shifted(old self, change)
  claim every anchor: Anchor {
    anchor.at >= change.inserted.size or @at(anchor.kind, change.removed.start + anchor.at) is none
  }

  @by_anchor = shifted(@by_anchor, change)
}

fn shifted(before: Map<Anchor, Dismissal>, change: Change) -> Map<Anchor, Dismissal> {
  claim every anchor, _ in before { change.destination(anchor.at) returns _ }

  // Each dismissal goes where its first byte does.
  claim every anchor, dismissal in before {
    if change.destination(anchor.at) is some(at) {
      result.get(Anchor { kind: anchor.kind, at }) == dismissal
    }
  }

  // None appears anywhere else.
  claim every moved, dismissal in result {
    any anchor, original in before {
      original == dismissal
        and anchor.kind == moved.kind
        and change.destination(anchor.at) == moved.at
    }
  }

  var after = Map<Anchor, Dismissal>()
  for anchor, dismissal in before {
    if change.destination(anchor.at) is some(at) {
      after[Anchor { kind: anchor.kind, at }] = dismissal
    }
  }

  after
}
