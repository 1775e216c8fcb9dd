// Keeps the dismissals of a sentence that has left the text, until it's put back somewhere.
//
// The parts of a sentence that an abbreviation divides are set aside too, but only the clipboard
// brings those back.
part of dismissals

// A dismissal that's placed by its word, which counts from the start of its sentence, and not by an
// anchor. So it can leave the text and come back.
data WordDismissal { kind: Kind, word: Size, dismissal: Dismissal }

// A sentence's words, and all of its dismissals.
data SentenceDismissals { sentence: Identity, by_word: List<WordDismissal> }

SentenceDismissals is Json { by_word as "lifted" }

// It doesn't matter which other sentences each was removed with.
fn SentenceDismissals.is_like(self, other: SentenceDismissals) -> Bool {
  @sentence.key == other.sentence.key and @by_word == other.by_word
}

pub spec fn Dismissals.awaits_as_much_as(self, before: Dismissals) -> Bool {
  every each in before.set_aside { @set_aside.has(each) }
}

// A sentence with no dismissals is kept too if its twin is already there, or it would come back
// with the twin's.
fn Dismissals.put_aside(edit self, sentences: [SentenceDismissals]) {
  claim every each in old @set_aside { @set_aside.has(each) }
  claim every each in sentences { each.by_word.is_empty() or @set_aside.has(each) }

  for each in sentences {
    if not each.by_word.is_empty() or @set_aside.any(twin => twin.sentence == each.sentence) {
      @set_aside.push(each)
    }
  }
}

// Gives each sentence the dismissals of the latest with its words that was set aside, if any was.
fn Dismissals.bring_back(edit self, sentences: [Passage]) {
  claim if sentences.is_empty() { @set_aside == old @set_aside }
  claim every anchor: Anchor {
    @by_anchor.get(anchor) == (old @by_anchor).get(anchor)
      or any each in sentences { each.word_starts.has(anchor.at) }
  }

  for index, identity in passages.identify(sentences) {
    latest = @set_aside.find_last_where(each => each.sentence == identity) else continue
    returning = @set_aside.remove(latest)
    @place(returning.by_word, sentences[index])
  }
}

fn Dismissals.in_sentences(self, sentences: [Passage]) -> List<SentenceDismissals> {
  claim result.size == sentences.size
  claim every index, sentence in sentences { @are_in_sentence(result[index].by_word, sentence) }

  identities = passages.identify(sentences)
  List.filled_by(sentences.size, index => SentenceDismissals {
    sentence: identities[index],
    by_word: @in_sentence(sentences[index]),
  })
}

fn Dismissals.in_sentence(self, sentence: Passage) -> List<WordDismissal> {
  claim @are_in_sentence(result, sentence)

  var held = List<WordDismissal>()
  for word, at in sentence.word_starts {
    for kind in Kind.all {
      if sentence.takes_reasons(kind) and @by_anchor.get(Anchor { kind, at }) is some(dismissal) {
        held.push(WordDismissal { kind, word, dismissal })
      }
    }
  }

  held
}

// The list has just the dismissals of the sentence's words.
spec fn Dismissals.are_in_sentence(self, held: [WordDismissal], sentence: Passage) -> Bool {
  (every each in held {
    sentence.word_starts.get(each.word) is some(at) and @at(each.kind, at) == each.dismissal
  })
    and every word, at in sentence.word_starts {
      every kind: Kind {
        @at(kind, at) is none
          or not sentence.takes_reasons(kind)
          or any each in held { each.kind == kind and each.word == word }
      }
    }
}

fn Dismissals.place(edit self, held: [WordDismissal], sentence: Passage) {
  claim @set_aside == old @set_aside
  claim every anchor: Anchor {
    @by_anchor.get(anchor) == (old @by_anchor).get(anchor) or sentence.word_starts.has(anchor.at)
  }

  for each in held {
    @by_anchor[Anchor { kind: each.kind, at: sentence.word_starts[each.word] }] = each.dismissal
  }
}
