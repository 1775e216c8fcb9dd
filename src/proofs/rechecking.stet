// Why it's enough to check only the stretch around a change.
part of findings

// What `source` has between two offsets is here too, moved by `shift`, with nothing else among it.
spec fn Findings.copies(self, source: Findings, from: Int, to: Int, shift: Int) -> Bool {
  (every original in source.warnings {
    if from <= original.span.start < to {
      any each in @warnings { each.is_moved(original, shift) }
    }
  })
    and (every original in source.sentences {
      if from <= original.span.start < to {
        any each in @sentences { each.is_moved(original, shift) }
      }
    })
    and (every each in @warnings {
      if from <= each.span.start - shift < to {
        any original in source.warnings { each.is_moved(original, shift) }
      }
    })
    and (every each in @sentences {
      if from <= each.span.start - shift < to {
        any original in source.sentences { each.is_moved(original, shift) }
      }
    })
}

// This is `describes`, for what starts between two offsets.
spec fn Findings.describes_between(self, text: Str, house: Style, from: Int, to: Int) -> Bool {
  (every each in @sentences {
    if from <= each.span.start < to { is_in_paragraph(text, each.span) }
  })
    and (every each in @warnings {
      if from <= each.span.start < to { is_in_paragraph(text, each.span) }
    })
    and every place: Span {
      if from <= place.start < to and paragraphs.is_paragraph(text, place.start, place.end) {
        @has_paragraph(text, house, place)
      }
    }
}

spec fn Findings.has_paragraph(self, text: Str, house: Style, place: Span) -> Bool {
  require paragraphs.is_paragraph(text, place.start, place.end)

  check_paragraph(place.of(text), house) returns _
    and @has_just(check_paragraph(place.of(text), house), place)
}

proof fn fits_its_text(found: Findings, text: Str, house: Style) {
  require found.describes(text, house)
  claim found.fit_in(text.size)
}

proof fn three_parts(found: Findings, text: Str, house: Style, start: Int, end: Int) {
  require found.fit_in(text.size), found.describes_between(text, house, 0, start)
  require found.describes_between(text, house, start, end),
    found.describes_between(text, house, end, text.size)
  claim found.describes(text, house)
}

// Two texts have the same stretch between breaks, though it's moved by `shift` in the second.
spec fn share(before: Str, from: Int, to: Int, text: Str, shift: Int) -> Bool {
  0 <= from <= to <= before.size
    and 0 <= from + shift
    and to + shift <= text.size
    and (from == to
      or (paragraphs.is_break(before, from)
        and paragraphs.is_break(before, to)
        and paragraphs.is_break(text, from + shift)
        and paragraphs.is_break(text, to + shift)
        and before.bytes[from..to] == text.bytes[from + shift..to + shift]))
}

proof fn carries_over(
  source: Findings,
  before: Str,
  from: Int,
  to: Int,
  found: Findings,
  text: Str,
  shift: Int,
  house: Style,
) {
  require source.describes(before, house),
    share(before, from, to, text, shift),
    found.copies(source, from, to, shift)
  claim found.describes_between(text, house, from + shift, to + shift)

  prove every each in source.sentences {
    if from <= each.span.start < to { is_in_paragraph(text, each.span.shifted(shift)) }
  } by {
    stays_in_paragraph(before, from, to, text, shift, each.span)
  }

  prove every each in source.warnings {
    if from <= each.span.start < to { is_in_paragraph(text, each.span.shifted(shift)) }
  } by {
    stays_in_paragraph(before, from, to, text, shift, each.span)
  }

  prove every place: Span {
    if from + shift <= place.start < to + shift
        and paragraphs.is_paragraph(text, place.start, place.end) {
      found.has_paragraph(text, house, place)
    }
  } by {
    same_paragraph(before, from, to, text, shift, place.start - shift, place.end - shift)
    spec earlier = Span { start: place.start - shift, end: place.end - shift }
    prove earlier.of(before) == place.of(text)
    prove source.has_paragraph(before, house, earlier)
  }
}

proof fn same_paragraph(
  before: Str,
  from: Int,
  to: Int,
  text: Str,
  shift: Int,
  start: Int,
  end: Int,
) {
  require share(before, from, to, text, shift), from <= start < to
  claim paragraphs.is_paragraph(before, start, end)
    == paragraphs.is_paragraph(text, start + shift, end + shift)
  claim if paragraphs.is_paragraph(before, start, end) { end <= to }

  // Each text has the paragraphs that the stretch has by itself.
  paragraphs.read_alone(before, from, to, start, end)
  paragraphs.read_alone(text, from + shift, to + shift, start + shift, end + shift)
}

proof fn stays_in_paragraph(before: Str, from: Int, to: Int, text: Str, shift: Int, inner: Span) {
  require share(before, from, to, text, shift),
    from <= inner.start < to,
    is_in_paragraph(before, inner)
  claim inner.end <= to and is_in_paragraph(text, inner.shifted(shift))

  prove every place: Span {
    if paragraphs.is_paragraph(before, place.start, place.end)
        and place.start <= inner.start < inner.end <= place.end {
      inner.end <= to and is_in_paragraph(text, inner.shifted(shift))
    }
  } by {
    same_paragraph(before, from, to, text, shift, place.start, place.end)
  }
}
