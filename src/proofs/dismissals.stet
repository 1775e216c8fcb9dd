// The lemmas that proofs/document.stet needs about what's private here.
part of dismissals

// If two warnings have the same dismissal at their starts, it hides both or neither when they have
// the same words, and never both when they don't.
pub proof fn only_the_words_decide(
  known: Dismissals,
  warning: Warning,
  text: Str,
  known_later: Dismissals,
  later: Warning,
  later_text: Str,
) {
  require text.is_boundary(warning.span.start), text.is_boundary(warning.span.end)
  require later_text.is_boundary(later.span.start), later_text.is_boundary(later.span.end)
  require known.at(warning.kind, warning.span.start) == known_later.at(later.kind, later.span.start)
  claim if known.reason(warning, text) returns reason
      and known_later.reason(later, later_text) returns later_reason {
    if words.folded_words(warning.span.of(text)) == words.folded_words(later.span.of(later_text)) {
      reason == later_reason
    } else {
      reason is none or later_reason is none
    }
  } by {
    words.key_tells_words_apart(warning.span.of(text), later.span.of(later_text))
  }
}

// What a paste does to one byte of a clipping.
pub proof fn pasted_byte(
  source: Dismissals,
  text: Str,
  place: Span,
  sentences: [Passage],
  clipping: Clipping,
  before: Dismissals,
  to: Size,
  after: Dismissals,
  text_after: Str,
  kind: Kind,
  at: Int,
) {
  require clipping.is_from(source, text, place, sentences),
    before.awaits(clipping),
    after.have_pasted_into(text_after, before, to, clipping)
  require place.start <= at < place.end
  claim after.at(kind, to + at - place.start) == source.at(kind, at)
    or ((after.at(kind, to + at - place.start) is none
        or is_last_letter(text_after, to + at - place.start, to + place.end - place.start))
      and (source.at(kind, at) is none or not any sentence in sentences {
        sentence.takes_reasons(kind) and sentence.word_starts.has(at)
      }))

  spec anchor = Anchor { kind, at: at - place.start }
  prove after.at(anchor.kind, to + anchor.at) == clipping.at(anchor.kind, anchor.at)
    or (clipping.at(anchor.kind, anchor.at) is none
      and is_last_letter(text_after, to + anchor.at, to + clipping.text.size))
}
