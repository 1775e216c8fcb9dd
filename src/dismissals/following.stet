// Follows any change but a cut, a paste or a rewrap. That may be typing, a paste from outside the
// editor, or an edit in another program, so a sentence can only be recognised by its words.
part of dismissals

// `removed` has the whole sentences that the change takes out, `parts` the parts of others, and
// `inserted` the whole sentences that it adds.
pub fn Dismissals.follow(
  edit self,
  change: Change,
  removed: [Passage],
  parts: [Passage],
  inserted: [Passage],
) {
  proved require every each in inserted {
    each.is_inside(change.removed.start, change.removed.start + change.inserted.size)
  }

  claim @are_shifted(old self, change)

  // A deletion between a cut and its paste doesn't cost the clipboard its reasons.
  claim if inserted.is_empty() { @awaits_as_much_as(old self) }

  turnover = @turnover(removed, inserted)
  @put_aside(@in_sentences(turnover.gone + parts))
  @shift(change)
  @pass_on(turnover.heirs)
  @bring_back(turnover.arrived)
}

// A sentence that has taken the place of one with dismissals, and those that it inherits.
type Heir { sentence: Passage, by_word: List<WordDismissal> }

// What becomes of the whole sentences in a change. Those that are `gone` or have `arrived` weren't
// paired with any other.
type Turnover { gone: List<Passage>, heirs: List<Heir>, arrived: List<Passage> }

fn Dismissals.turnover(self, removed: [Passage], inserted: [Passage]) -> Turnover {
  claim every each in result.heirs { inserted.has(each.sentence) }
  claim every each in result.arrived { inserted.has(each) }

  held = removed.map(sentence => @in_sentence(sentence))
  pairs = pairing.pair(removed, inserted, index => not held[index].is_empty())
  var heirs = List<Heir>()
  for from, to in pairs {
    by_word = reworded(held[from], removed[from], inserted[to])
    if not by_word.is_empty() { heirs.push(Heir { sentence: inserted[to], by_word }) }
  }

  Turnover {
    gone: passages.except(removed, Set.of(pairs.keys())),
    heirs,
    arrived: passages.except(inserted, Set.of(pairs.values())),
  }
}

fn Dismissals.pass_on(edit self, heirs: [Heir]) {
  claim @set_aside == old @set_aside
  claim every anchor: Anchor {
    @by_anchor.get(anchor) == (old @by_anchor).get(anchor)
      or any each in heirs { each.sentence.word_starts.has(anchor.at) }
  }

  for each in heirs { @place(each.by_word, each.sentence) }
}

// Finds each dismissal's word after a rewording. Words that are flagged once, before and after,
// leave no doubt. They come last, so that a guess at another's place can't displace them.
fn reworded(held: [WordDismissal], before: Passage, after: Passage) -> List<WordDismissal> {
  var guessed = List<WordDismissal>(), certain = List<WordDismissal>()
  for each in held {
    if before.only_flagged_at(each.kind, each.dismissal.flagged) == each.word
        and after.only_flagged_at(each.kind, each.dismissal.flagged) is some(word) {
      certain.push(WordDismissal { ..each, word })
    } else if rewording.word_after(each.word, before, after) is some(word) {
      guessed.push(WordDismissal { ..each, word })
    }
  }

  guessed + certain
}
