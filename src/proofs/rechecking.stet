// Why it's enough to check only the stretch around a change.
part of findings

// What `source` has between two offsets is here too, moved by `shift`, with nothing else among it.
spec fn Findings.copies(self, source: Findings, from: Int, to: Int, shift: Int) -> Bool {
  (every original in source.warnings {
    if from <= original.span.start < to {
      any each in @warnings { each.is_moved(original, shift) }
    }
  })
    and (every original in source.sentences {
      if from <= original.span.start < to {
        any each in @sentences { each.is_moved(original, shift) }
      }
    })
    and (every each in @warnings {
      if from <= each.span.start - shift < to {
        any original in source.warnings { each.is_moved(original, shift) }
      }
    })
    and (every each in @sentences {
      if from <= each.span.start - shift < to {
        any original in source.sentences { each.is_moved(original, shift) }
      }
    })
}

spec fn Findings.is_spliced(
  self,
  source: Findings,
  middle: Findings,
  start: Int,
  end: Int,
  growth: Int,
) -> Bool {
  @copies(source, 0, start, 0)
    and @copies(middle, 0, end - start, start)
    and @copies(source, end - growth, @carried.size - growth, growth)
    and (every each in @sentences { each.span.start < @carried.size })
    and every each in @warnings { each.span.start < @carried.size }
}

// The text and its long quotations are as they were, before `start` and from `end` on.
proof fn one_stretch_is_enough(
  source: Findings,
  before: Str,
  middle: Findings,
  found: Findings,
  text: Str,
  start: Size,
  end: Size,
  house: Style,
) {
  spec growth = text.size - before.size

  require start <= end <= text.size, found.carried.size == text.size
  require paragraphs.is_break(text, start), paragraphs.is_break(text, end)
  require source.has_paragraphs(before, source.carried, house)
  require share(before, 0, start, text, 0), share(before, end - growth, before.size, text, growth)
  require source.carried[..start] == found.carried[..start],
    source.carried[end - growth..] == found.carried[end..]
  require middle.has_paragraphs(text[start..end], found.carried[start..end], house)
  require if source.fit_in(before.size) and middle.fit_in(end - start) {
    found.is_spliced(source, middle, start, end, growth)
  }

  claim found.has_paragraphs(text, found.carried, house)

  spec stretch = text[start..end]
  spec flags = found.carried[start..end]
  fits_its_text(source, before, source.carried, house)
  fits_its_text(middle, stretch, flags, house)
  carries_over(source, before, source.carried, 0, start, found, text, 0, house)
  carries_over(middle, stretch, flags, 0, end - start, found, text, start, house)
  carries_over(
    source,
    before,
    source.carried,
    end - growth,
    before.size,
    found,
    text,
    growth,
    house,
  )
}

// This is `has_paragraphs`, for what starts between two offsets.
spec fn Findings.describes_between(self, text: Str, house: Style, from: Int, to: Int) -> Bool {
  (every each in @sentences {
    if from <= each.span.start < to { is_in_paragraph(text, each.span) }
  })
    and (every each in @warnings {
      if from <= each.span.start < to { is_in_paragraph(text, each.span) }
    })
    and every place: Span {
      if from <= place.start < to and paragraphs.is_paragraph(text, place.start, place.end) {
        @has_paragraph(text, @carried, house, place)
      }
    }
}

spec fn Findings.has_paragraph(
  self,
  text: Str,
  carried: [Bool],
  house: Style,
  place: Span,
) -> Bool {
  require paragraphs.is_paragraph(text, place.start, place.end)

  place.end <= carried.size
    and check_paragraph(place.of(text), carried[place.start..place.end], house) returns _
    and @has_just(check_paragraph(place.of(text), carried[place.start..place.end], house), place)
}

proof fn fits_its_text(found: Findings, text: Str, carried: [Bool], house: Style) {
  require found.has_paragraphs(text, carried, house)
  claim found.fit_in(text.size)
}

// Two texts have the same stretch between breaks, though it's moved by `shift` in the second.
spec fn share(before: Str, from: Int, to: Int, text: Str, shift: Int) -> Bool {
  0 <= from <= to <= before.size
    and 0 <= from + shift
    and to + shift <= text.size
    and (from == to
      or (paragraphs.is_break(before, from)
        and paragraphs.is_break(before, to)
        and paragraphs.is_break(text, from + shift)
        and paragraphs.is_break(text, to + shift)
        and before.bytes[from..to] == text.bytes[from + shift..to + shift]))
}

proof fn carries_over(
  source: Findings,
  before: Str,
  carried: [Bool],
  from: Int,
  to: Int,
  found: Findings,
  text: Str,
  shift: Int,
  house: Style,
) {
  require source.has_paragraphs(before, carried, house),
    share(before, from, to, text, shift),
    found.copies(source, from, to, shift)
  require found.carried.size == text.size,
    carried[from..to] == found.carried[from + shift..to + shift]
  claim found.describes_between(text, house, from + shift, to + shift)

  prove every each in source.sentences {
    if from <= each.span.start < to { is_in_paragraph(text, each.span.shifted(shift)) }
  } by {
    stays_in_paragraph(before, from, to, text, shift, each.span)
  }

  prove every each in source.warnings {
    if from <= each.span.start < to { is_in_paragraph(text, each.span.shifted(shift)) }
  } by {
    stays_in_paragraph(before, from, to, text, shift, each.span)
  }

  prove every place: Span {
    if from + shift <= place.start < to + shift
        and paragraphs.is_paragraph(text, place.start, place.end) {
      found.has_paragraph(text, found.carried, house, place)
    }
  } by {
    same_paragraph(before, from, to, text, shift, place.start - shift, place.end - shift)
    spec earlier = Span { start: place.start - shift, end: place.end - shift }
    prove earlier.of(before) == place.of(text)
    prove carried[earlier.start..earlier.end] == found.carried[place.start..place.end]
    prove source.has_paragraph(before, carried, house, earlier)
  }
}

proof fn same_paragraph(
  before: Str,
  from: Int,
  to: Int,
  text: Str,
  shift: Int,
  start: Int,
  end: Int,
) {
  require share(before, from, to, text, shift), from <= start < to
  claim paragraphs.is_paragraph(before, start, end)
    == paragraphs.is_paragraph(text, start + shift, end + shift)
  claim if paragraphs.is_paragraph(before, start, end) { end <= to }

  // Each text has the paragraphs that the stretch has by itself.
  paragraphs.read_alone(before, from, to, start, end)
  paragraphs.read_alone(text, from + shift, to + shift, start + shift, end + shift)
}

proof fn stays_in_paragraph(before: Str, from: Int, to: Int, text: Str, shift: Int, inner: Span) {
  require share(before, from, to, text, shift),
    from <= inner.start < to,
    is_in_paragraph(before, inner)
  claim inner.end <= to and is_in_paragraph(text, inner.shifted(shift))

  prove every place: Span {
    if paragraphs.is_paragraph(before, place.start, place.end)
        and place.start <= inner.start < inner.end <= place.end {
      inner.end <= to and is_in_paragraph(text, inner.shifted(shift))
    }
  } by {
    same_paragraph(before, from, to, text, shift, place.start, place.end)
  }
}
