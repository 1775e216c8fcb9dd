// Follows any change but a cut, a paste or a rewrap. That may be typing, a paste from outside the
// editor, or an edit in another program, so a sentence can only be recognised by its words.
part of dismissals

// `removed` has the whole sentences that the change takes out, `parts` the parts of others, and
// `inserted` the whole sentences that it adds.
pub fn Dismissals.follow(
  edit self,
  change: Change,
  removed: [Passage],
  parts: [Passage],
  inserted: [Passage],
) {
  proved require every each in inserted {
    each.is_inside(change.removed.start, change.removed.start + change.inserted.size)
  }

  claim @are_shifted(old self, change)

  // A deletion between a cut and its paste doesn't cost the clipboard its reasons.
  claim if inserted.is_empty() { @awaits_as_much_as(old self) }

  held = removed.map(sentence => @in_sentence(sentence))
  pairs = pairing.pair(removed, inserted, index => not held[index].is_empty())
  @put_aside(@in_sentences(passages.except(removed, Set.of(pairs.keys())) + parts))
  @shift(change)

  for from, to in pairs {
    for each in reworded(held[from], removed[from], inserted[to]) { @place(each, inserted[to]) }
  }

  arrivals = passages.except(inserted, Set.of(pairs.values()))
  for index, sentence in passages.identify(arrivals) {
    invariant @are_shifted(old self, change)
    invariant if inserted.is_empty() {
      every each in old @set_aside { @set_aside.has(each) }
    }

    latest = @set_aside.find_last_where(each => each.sentence == sentence) else continue
    for each in @set_aside.remove(latest).by_word {
      invariant @are_shifted(old self, change)

      @place(each, arrivals[index])
    }
  }
}

// Finds each dismissal's word after a rewording. Words that are flagged once, before and after,
// leave no doubt. They come last, so that a guess at another's place can't displace them.
fn reworded(held: [WordDismissal], before: Passage, after: Passage) -> List<WordDismissal> {
  var guessed = List<WordDismissal>(), certain = List<WordDismissal>()
  for each in held {
    if before.only_flagged_at(each.kind, each.dismissal.flagged) == each.word
        and after.only_flagged_at(each.kind, each.dismissal.flagged) is some(word) {
      certain.push(WordDismissal { ..each, word })
    } else if rewording.word_after(each.word, before, after) is some(word) {
      guessed.push(WordDismissal { ..each, word })
    }
  }

  guessed + certain
}
