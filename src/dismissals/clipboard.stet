// Takes dismissals along through a cut or a copy, and a paste. Two sentences can have the same
// words, so the clipboard remembers whose dismissals are its own.
part of dismissals

// A dismissal on the clipboard. `sentence` is what will be set aside if its sentence is removed.
data ClippedDismissal { dismissal: Dismissal, sentence: SentenceDismissals }

// What was cut or copied. Its anchors count from the start of its own text.
pub type Clipping {
  pub readonly text: Text = "",
  sentences: List<SentenceDismissals> = [],
  by_anchor: Map<Anchor, ClippedDismissal> = Map(),
}
  claim every anchor, _ in @by_anchor { anchor.at < @text.size }

pub fn Clipping.empty() -> Clipping { Clipping {} }

pub spec fn Clipping.at(self, kind: Kind, at: Int) -> Dismissal? {
  if 0 <= at <= Size.largest() { @by_anchor.get(Anchor { kind, at })?.dismissal } else { none }
}

// Every sentence that the clipping has a dismissal for is out of the text.
pub spec fn Dismissals.awaits(self, clipping: Clipping) -> Bool {
  every _, each in clipping.by_anchor {
    any removed in @set_aside { removed.is_like(each.sentence) }
  }
}

// `sentences` are those, and the parts of others, that are wholly inside `place`.
pub fn Dismissals.clip(self, text: Str, place: Span, sentences: [Passage]) -> Clipping {
  proved require every each in sentences { each.is_inside(place.start, place.end) }
  claim result.is_from(self, text, place, sentences)
  claim every _, each in result.by_anchor {
    result.sentences.has(each.sentence) and not each.sentence.by_word.is_empty()
  }

  held = @in_sentences(sentences)
  var by_anchor = Map<Anchor, ClippedDismissal>()
  for index, sentence in sentences {
    invariant every anchor, each in by_anchor {
      anchor.at < place.end - place.start
        and @at(anchor.kind, place.start + anchor.at) == each.dismissal
        and held.has(each.sentence)
        and not each.sentence.by_word.is_empty()
    }

    invariant every done in 0..index {
      every each in held[done].by_word {
        by_anchor.has(Anchor {
          kind: each.kind,
          at: sentences[done].word_starts[each.word] - place.start,
        })
      }
    }

    for count, each in held[index].by_word {
      invariant every anchor, other in by_anchor {
        anchor.at < place.end - place.start
          and @at(anchor.kind, place.start + anchor.at) == other.dismissal
          and held.has(other.sentence)
          and not other.sentence.by_word.is_empty()
      }

      invariant every done in 0..index {
        every other in held[done].by_word {
          by_anchor.has(Anchor {
            kind: other.kind,
            at: sentences[done].word_starts[other.word] - place.start,
          })
        }
      }

      invariant every other in held[index].by_word[..count] {
        by_anchor.has(Anchor {
          kind: other.kind,
          at: sentence.word_starts[other.word] - place.start,
        })
      }

      anchor = Anchor { kind: each.kind, at: sentence.word_starts[each.word] - place.start }
      by_anchor[anchor] = ClippedDismissal { dismissal: each.dismissal, sentence: held[index] }
    }
  }

  Clipping { text: place.of(text), sentences: held, by_anchor }
}

// It has the text of `place`, the dismissals of each word of `sentences`, and none from elsewhere.
pub spec fn Clipping.is_from(
  self,
  source: Dismissals,
  text: Str,
  place: Span,
  sentences: [Passage],
) -> Bool {
  place.end <= text.size
    and @text.bytes == text.bytes[place.start..place.end]
    and (every anchor, each in @by_anchor {
      source.at(anchor.kind, place.start + anchor.at) == each.dismissal
    })
    and every sentence in sentences {
      every at in sentence.word_starts {
        every kind: Kind {
          place.start <= at
            and (not sentence.takes_reasons(kind)
              or @at(kind, at - place.start) == source.at(kind, at))
        }
      }
    }
}

pub fn Dismissals.cut(edit self, text: Str, place: Span, sentences: [Passage]) -> Clipping {
  proved require every each in sentences { each.is_inside(place.start, place.end) }
  claim result.is_from(old self, text, place, sentences) and @awaits(result)
  claim @are_shifted(old self, Change.deletion(place))

  clipping = @clip(text, place, sentences)
  @put_aside(clipping.sentences)
  @shift(Change.deletion(place))
  clipping
}

// A sentence that isn't set aside is still in the text, so what's pasted is a copy of it, and has
// no dismissals.
pub fn Dismissals.paste(edit self, at: Size, clipping: Clipping) {
  claim @have_pasted(old self, at, clipping)

  @shift(Change.insertion(at, clipping.text))
  for anchor, each in clipping.by_anchor {
    invariant @are_shifted(old self, Change.insertion(at, clipping.text))
    invariant every other: Anchor {
      if other.at < clipping.text.size {
        @at(other.kind, at + other.at) == clipping.at(other.kind, other.at)
          or (@at(other.kind, at + other.at) is none
            and (_rest.has(other) or not (old self).awaits(clipping)))
      }
    }

    if @set_aside.any(removed => removed.is_like(each.sentence)) {
      @by_anchor[Anchor { kind: anchor.kind, at: at + anchor.at }] = each.dismissal
    }
  }

  for sentence in clipping.sentences {
    if @set_aside.find_last_where(each => each.is_like(sentence)) is some(latest) {
      _ = @set_aside.remove(latest)
    }
  }
}

// The pasted text has no dismissal but its own, and has them all if its sentences were cut.
pub spec fn Dismissals.have_pasted(self, before: Dismissals, at: Size, clipping: Clipping) -> Bool {
  @are_shifted(before, Change.insertion(at, clipping.text)) and every anchor: Anchor {
    anchor.at >= clipping.text.size
      or @at(anchor.kind, at + anchor.at) == clipping.at(anchor.kind, anchor.at)
      or (@at(anchor.kind, at + anchor.at) is none and not before.awaits(clipping))
  }
}
