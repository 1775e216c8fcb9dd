// Keeps a dismissal with the rest of its words, while their first letter is deleted or retyped.
//
// If that letter goes, the anchor moves on to the next one, where it hides nothing. It moves back
// once the letter in front completes the words again.
part of dismissals

// A dismissal whose first letter an edit may delete or retype. `rest` is where its second letter
// is.
pub data Retyping { anchor: Anchor, rest: Size, dismissal: Dismissal }

pub spec fn Retyping.is_at(self, warning: Warning) -> Bool { @anchor == anchor_of(warning) }

// Returns the dismissals that may have to move after a change to `text` that ends at `end`.
pub fn Dismissals.retypings_at(self, text: Str, end: Size) -> List<Retyping> {
  claim every each in result { @by_anchor.get(each.anchor) == each.dismissal }
  claim every each in result {
    @unfinished_retypings.has(each)
      or each.anchor.at == words.letter_before(text, end)
      or (each.anchor.at == words.letter_from(text, end)
        and not words.spells(text[each.anchor.at..], each.dismissal.flagged))
  }

  var retypings =
    @unfinished_retypings.filter(each => @by_anchor.get(each.anchor) == each.dismissal)
  rest = words.letter_from(text, end)
  previous = words.letter_before(text, end)
  for anchor, dismissal in @by_anchor {
    if anchor.at != previous and anchor.at != rest { continue }

    // The words are whole and start at the previous letter, or else they lack their first.
    is_whole = words.spells(text[anchor.at..], dismissal.flagged)
    if is_whole == (anchor.at == previous) and dismissal.has_rest_at(text, rest) {
      retypings.push(Retyping { anchor, rest, dismissal })
    }
  }

  retypings
}

fn Dismissal.has_rest_at(self, text: Str, at: Size) -> Bool {
  second = words.letter_from(@flagged, unicode.first_graphemes(@flagged, 1).size)
  second < @flagged.size and words.spells(text[at..], @flagged[second..])
}

// Anchors each at its first letter if that's there, and otherwise at its rest. `text` is as the
// change has left it.
pub fn Dismissals.reanchor(edit self, retypings: [Retyping], change: Change, text: Str) {
  claim @set_aside == old @set_aside
  claim every anchor: Anchor { @is_reanchored(old self, anchor, retypings, change, text) }

  @unfinished_retypings.clear()
  for each in retypings {
    rest = change.destination(each.rest) else continue
    (kind, flagged) = (each.anchor.kind, each.dismissal.flagged)
    anchored = change.destination(each.anchor.at)
    if anchored is some(at) { _ = @by_anchor.swap_remove(Anchor { kind, at }) }

    var anchor = Anchor { kind, at: rest }
    if words.letter_before(text, rest) is some(at) and words.spells(text[at..], flagged) {
      anchor.at = at
    } else if anchored is some(at) and at < rest and not words.spells(text[at..], flagged) {
      // What's been typed after the first letter may be a slip, or the start of other words.
      anchor.at = at
      @unfinished_retypings.push(Retyping { ..each, anchor, rest })
    }

    if not @by_anchor.has(anchor) { @by_anchor[anchor] = each.dismissal }
  }
}

// Only a retyping's dismissal leaves its place, and only for a free one at the edge of its rest.
spec fn Dismissals.is_reanchored(
  self,
  before: Dismissals,
  anchor: Anchor,
  retypings: [Retyping],
  change: Change,
  text: Str,
) -> Bool {
  @by_anchor.get(anchor) == before.by_anchor.get(anchor) or any each in retypings {
    each.anchor.kind == anchor.kind
      and (goes_to(change, each.anchor.at, anchor.at)
        or (not before.by_anchor.has(anchor)
          and @by_anchor.get(anchor) == each.dismissal
          and any rest in 0..=text.size {
            goes_to(change, each.rest, rest)
              and (anchor.at == rest or is_letter_before(text, anchor.at, rest))
          }))
  }
}

spec fn goes_to(change: Change, from: Int, to: Int) -> Bool {
  (from < change.removed.start and to == from)
    or (from >= change.removed.end
      and to == from - change.removed.end + change.removed.start + change.inserted.size)
}

pub spec fn is_letter_before(text: Str, at: Int, end: Int) -> Bool {
  text.is_boundary(end) and words.letter_before(text, end) == at
}

// Outside the inserted text, each byte has just the dismissals that it had before the change,
// unless one of `retypings` has left it, or has come to it while it was free.
pub spec fn Dismissals.have_followed(
  self,
  before: Dismissals,
  change: Change,
  retypings: [Retyping],
) -> Bool {
  growth = change.inserted.size - (change.removed.end - change.removed.start)
  every anchor: Anchor {
    (anchor.at >= change.removed.start or @has_kept(before, anchor, anchor.at, retypings))
      and (anchor.at < change.removed.end
        or @has_kept(before, anchor, anchor.at + growth, retypings))
  }
}

spec fn Dismissals.has_kept(
  self,
  before: Dismissals,
  anchor: Anchor,
  at: Int,
  retypings: [Retyping],
) -> Bool {
  @at(anchor.kind, at) == before.at(anchor.kind, anchor.at) or any each in retypings {
    each.anchor == anchor
      or (before.at(anchor.kind, anchor.at) is none
        and each.anchor.kind == anchor.kind
        and @at(anchor.kind, at) == each.dismissal)
  }
}

// The pasted text has no dismissal but its own, and has them all if its sentences were cut. Only
// its last letter can gain one, by completing the words that follow. `text` is the text afterwards.
pub spec fn Dismissals.have_pasted_into(
  self,
  text: Str,
  before: Dismissals,
  at: Size,
  clipping: Clipping,
) -> Bool {
  every anchor: Anchor {
    anchor.at >= clipping.text.size
      or @at(anchor.kind, at + anchor.at) == clipping.at(anchor.kind, anchor.at)
      or ((clipping.at(anchor.kind, anchor.at) is none or not before.awaits(clipping))
        and (@at(anchor.kind, at + anchor.at) is none
          or is_last_letter(text, at + anchor.at, at + clipping.text.size)))
  }
}

// No other letter comes between the one at this offset and `end`.
pub spec fn is_last_letter(text: Str, at: Int, end: Int) -> Bool {
  any later in end..=text.size { is_letter_before(text, at, later) }
}
