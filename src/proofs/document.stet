// Rules 4 and 5 of NOTES.md. A claim can't make an edit, so `after_move` makes them on a copy.
part of document

// Outside the changed text, only a dismissal whose first letter is being retyped has moved.
pub spec fn Document.has_followed(self, before: Document, change: Change) -> Bool {
  before.dismissals.retypings_at(before.text, change.removed.end) returns _
    and @dismissals.have_followed(
      before.dismissals,
      change,
      before.dismissals.retypings_at(before.text, change.removed.end),
    )
}

// Cuts `place`, deletes `deleted` from what's left, and then pastes at `to`. The document may have
// had any edits before.
pub fn after_move(draft: Document, place: Span, deleted: Span, to: Size) -> Document {
  claim place.end <= draft.text.size and to + place.end - place.start <= result.text.size
  claim result.text.bytes[to..to + place.end - place.start]
    == draft.text.bytes[place.start..place.end]

  // What's pasted has no dismissal but those that it had before, unless its last letter completes
  // the dismissed words that follow it.
  spec end = to + place.end - place.start
  claim every anchor in place.start..place.end {
    every kind: Kind {
      result.dismissals.at(kind, to + anchor - place.start) is none
        or result.dismissals.at(kind, to + anchor - place.start)
          == draft.dismissals.at(kind, anchor)
        or dismissals.is_last_letter(result.text, to + anchor - place.start, end)
    }
  }

  // Apart from that, each word of a whole sentence has just the dismissals that it had.
  claim every sentence in draft.found.sentences {
    if place.start <= sentence.span.start < sentence.span.end <= place.end {
      every word in words.find(sentence.span.of(draft.text)) {
        every kind: Kind {
          result.dismissals.at(kind, to + sentence.span.start + word.start - place.start)
              == draft.dismissals.at(kind, sentence.span.start + word.start)
            or (draft.dismissals.at(kind, sentence.span.start + word.start) is none
              and dismissals.is_last_letter(
                result.text,
                to + sentence.span.start + word.start - place.start,
                end,
              ))
        }
      }
    }
  }

  // Each word of a part that's found keeps its jargon and passive reasons.
  claim every part in passages.parts_within(
    draft.text, draft.found.sentences, place, draft.house.value,
  ) {
    every at in part.word_starts {
      every kind: Kind {
        kind is :long
          or draft.dismissals.at(kind, at) is none
          or result.dismissals.at(kind, to + at - place.start) == draft.dismissals.at(kind, at)
      }
    }
  }

  var after = draft
  clipping = after.cut(place)
  after.apply(Change.deletion(deleted))
  spec before_paste = after.dismissals
  after.paste(to, clipping)

  spec movable = draft.movable(place)
  prove every at in place.start..place.end {
    every kind: Kind {
      after.dismissals.at(kind, to + at - place.start) == draft.dismissals.at(kind, at)
        or ((after.dismissals.at(kind, to + at - place.start) is none
            or dismissals.is_last_letter(after.text, to + at - place.start, end))
          and (draft.dismissals.at(kind, at) is none
            or not any each in movable { each.takes_reasons(kind) and each.word_starts.has(at) }))
    }
  } by {
    dismissals.pasted_byte(
      draft.dismissals, draft.text, place, movable, clipping, before_paste, to, after.dismissals,
      after.text, kind, at,
    )
  }

  after
}

// A warning is dismissed after its sentence moves just if it was before, and for the same reason.
// The exception is a warning of one letter that's last in what's pasted.
pub proof fn a_move_keeps_each_reason(
  draft: Document,
  place: Span,
  deleted: Span,
  to: Size,
  sentence: Excerpt,
  warning: Warning,
  moved: Warning,
) {
  require sentence.is_from(draft.text, draft.house.value),
    place.start <= sentence.start(),
    sentence.end() <= place.end
  require draft.found.warnings.has(warning), sentence.covers(warning.span)
  require moved.is_moved(warning, to - place.start)
  claim if after_move(draft, place, deleted, to) returns after
      and draft.reason(warning) returns reason
      and after.reason(moved) returns now {
    now == reason
      or (reason is none
        and dismissals.is_last_letter(after.text, moved.span.start, to + place.end - place.start))
  }

  findings.warnings_start_at_words(draft.found, draft.text, draft.house.value, sentence, warning)
  prove if after_move(draft, place, deleted, to) returns after {
    (after.dismissals.at(moved.kind, moved.span.start)
          == draft.dismissals.at(warning.kind, warning.span.start)
        or (draft.dismissals.at(warning.kind, warning.span.start) is none
          and dismissals.is_last_letter(
            after.text,
            moved.span.start,
            to + place.end - place.start,
          )))
      and after.text.bytes[moved.span.start..moved.span.end]
        == draft.text.bytes[warning.span.start..warning.span.end]
  }
}

// Unless an edit is at its first letter, a dismissed warning keeps its reason if it flags the same
// words, and comes back if it doesn't. `apply`, `cut` and `paste` all claim `has_followed`.
pub proof fn changed_words_bring_a_warning_back(
  draft: Document,
  change: Change,
  after: Document,
  warning: Warning,
  later: Warning,
) {
  require after.has_followed(draft, change)
  require every each in draft.dismissals.retypings_at(draft.text, change.removed.end) {
    not each.is_at(warning)
  }

  require draft.text.is_boundary(warning.span.start), draft.text.is_boundary(warning.span.end)
  require after.text.is_boundary(later.span.start), after.text.is_boundary(later.span.end)
  require later.kind == warning.kind, change.destination(warning.span.start) == later.span.start
  claim if draft.reason(warning) returns some(reason) and after.reason(later) returns now {
    if words.folded_words(later.span.of(after.text))
        == words.folded_words(warning.span.of(draft.text)) {
      now == reason
    } else {
      now is none
    }
  } by {
    dismissals.only_the_words_decide(
      draft.dismissals, warning, draft.text, after.dismissals, later, after.text,
    )
  }
}
