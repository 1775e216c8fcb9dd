// Rules 1 to 3 of NOTES.md, and the sentence limit, for the findings of a whole text.
part of findings

// A sentence of a text, with a flag for each of its bytes that's quoted. `sentence` counts from the
// start of the paragraph.
pub data Excerpt { paragraph: Span, sentence: Span, wording: Text, quoted: List<Bool> }

pub spec fn Excerpt.is_from(self, text: Str, house: Style) -> Bool {
  if not paragraphs.is_paragraph(text, @paragraph.start, @paragraph.end) { return false }
  whole = @paragraph.of(text)
  flags = all_quoted(whole, long_quotes.quoted_bytes(text)[@paragraph.start..@paragraph.end])
  sentences.find(whole, flags, house.abbreviations).has(@sentence)
    and @sentence.end <= flags.size
    and @wording == @sentence.of(whole)
    and @quoted == flags[@sentence.start..@sentence.end]
}

pub spec fn Excerpt.start(self) -> Int { @paragraph.start + @sentence.start }

pub spec fn Excerpt.end(self) -> Int { @paragraph.start + @sentence.end }

pub spec fn Excerpt.covers(self, place: Span) -> Bool {
  @start() <= place.start < place.end <= @end()
}

// So the lemmas below, which are each about one sentence, cover every warning.
pub proof fn every_warning_is_in_a_sentence(
  found: Findings,
  text: Str,
  house: Style,
  warning: Warning,
) {
  require found.describes(text, house), found.warnings.has(warning)
  claim any at: Excerpt { at.is_from(text, house) and at.covers(warning.span) }

  prove every paragraph: Span {
    if paragraphs.is_paragraph(text, paragraph.start, paragraph.end)
        and paragraph.start <= warning.span.start < paragraph.end {
      any at: Excerpt { at.is_from(text, house) and at.covers(warning.span) }
    }
  } by {
    is_in_a_sentence_of(found, text, house, warning, paragraph)
  }
}

pub proof fn warnings_start_at_words(
  found: Findings,
  text: Str,
  house: Style,
  at: Excerpt,
  warning: Warning,
) {
  require found.describes(text, house), at.is_from(text, house)
  require found.warnings.has(warning), at.covers(warning.span)
  claim any word in words.find(at.wording) { at.start() + word.start == warning.span.start }
  claim any each in found.sentences {
    each.span.start == at.start() and each.span.end == at.end() and each.span.of(text) == at.wording
  }

  has_the_sentence(found, text, house, at)
}

// Only a long sentence's warning may cover anything that's quoted.
pub proof fn quoted_words_are_exempt(
  found: Findings,
  text: Str,
  house: Style,
  at: Excerpt,
  warning: Warning,
) {
  require found.describes(text, house), at.is_from(text, house)
  require found.warnings.has(warning), at.start() <= warning.span.start < at.end()
  claim warning.kind is :long or every byte in warning.span.start..warning.span.end {
    at.quoted.get(byte - at.start()) == false
  }

  has_the_sentence(found, text, house, at)
}

// A sentence's length is the count of its unquoted words, and it's marked just if that's too many.
pub proof fn long_sentences_are_marked(found: Findings, text: Str, house: Style, at: Excerpt) {
  spec all_words = words.find(at.wording)
  spec length = all_words.count(word => at.quoted.get(word.start) == false)

  require found.describes(text, house), at.is_from(text, house)

  claim all_words.is_empty() or any each in found.sentences {
    each.span.start == at.start() and each.span.end == at.end() and each.length == length
  }

  claim every each in found.sentences {
    if at.start() <= each.span.start < at.end() {
      each.span.start == at.start() and each.span.end == at.end() and each.length == length
    }
  }

  claim (length > house.max_words) == any each in found.warnings {
    each.kind is :long and at.start() <= each.span.start < at.end()
  }

  has_the_sentence(found, text, house, at)
}

// Wherever a listed phrase is spelled out, and isn't quoted, a warning overlaps it. That warning is
// for a listed phrase that's at least as long. Each of a phrase's forms counts as listed.
pub proof fn the_longest_phrase_is_marked(
  found: Findings,
  text: Str,
  house: Style,
  at: Excerpt,
  word: Span,
  phrase: Text,
  end: Size,
) {
  spec wording = at.wording
  spec all_words = words.find(wording)

  require found.describes(text, house), at.is_from(text, house)
  require all_words.has(word),
    house.phrases().has(phrase),
    style.first_word(phrase) == words.fold(word.of(wording))
  require phrases.whole_words_end(wording, all_words, word.start, phrase) == end
  require every byte in word.start..end { at.quoted.get(byte) == false }

  claim any warning in found.warnings {
    warning.kind is :jargon
      and warning.span.start < at.start() + end
      and at.start() + word.start < warning.span.end
      and any winner in house.phrases() {
        words.chars(winner).size >= words.chars(phrase).size
          and phrases.whole_words_end(wording, all_words, warning.span.start - at.start(), winner)
            == warning.span.end - at.start()
      }
  }

  has_the_sentence(found, text, house, at)
  spec matches = phrases.find_all(wording, all_words, house)
  prove any each in matches {
    each.span.start == word.start
      and each.span.end == end
      and each.length == words.chars(phrase).size
  }

  prove any winner in matches {
    winner.length >= words.chars(phrase).size
      and winner.span.start < end
      and word.start < winner.span.end
      and check_sentence(wording, at.quoted, house).warnings
        .has(Warning { kind: :jargon, span: winner.span })
  }
}

pub proof fn jargon_never_overlaps(
  found: Findings,
  text: Str,
  house: Style,
  at: Excerpt,
  one: Warning,
  other: Warning,
) {
  require found.describes(text, house), at.is_from(text, house)
  require found.warnings.has(one), one.kind is :jargon, at.start() <= one.span.start < at.end()
  require found.warnings.has(other),
    other.kind is :jargon,
    at.start() <= other.span.start < at.end()
  claim one == other or one.span.end <= other.span.start or other.span.end <= one.span.start

  has_the_sentence(found, text, house, at)
}

proof fn is_in_a_sentence_of(
  found: Findings,
  text: Str,
  house: Style,
  warning: Warning,
  paragraph: Span,
) {
  require found.describes(text, house), found.warnings.has(warning)
  require paragraphs.is_paragraph(text, paragraph.start, paragraph.end),
    paragraph.start <= warning.span.start < paragraph.end
  claim any at: Excerpt { at.is_from(text, house) and at.covers(warning.span) }

  spec whole = paragraph.of(text)
  spec carried = found.carried[paragraph.start..paragraph.end]
  prove check_paragraph(whole, carried, house) returns _
  prove found.has_just(check_paragraph(whole, carried, house), paragraph)
  spec flags = all_quoted(whole, carried)
  spec places = sentences.find(whole, flags, house.abbreviations)
  prove check_paragraph(whole, carried, house).are_within(places)
  prove any sentence in places {
    paragraph.start + sentence.start
      <= warning.span.start
      < warning.span.end
      <= paragraph.start + sentence.end
  }

  if places.first_where(
    each => paragraph.start + each.start
      <= warning.span.start
      < warning.span.end
      <= paragraph.start + each.end
  ) is some(sentence) {
    excerpt = Excerpt {
      paragraph,
      sentence,
      wording: sentence.of(whole),
      quoted: flags[sentence.start..sentence.end],
    }

    is_an_example(excerpt, text, house, warning.span)
  }
}

proof fn is_an_example(excerpt: Excerpt, text: Str, house: Style, place: Span) {
  require excerpt.is_from(text, house), excerpt.covers(place)
  claim any at: Excerpt { at.is_from(text, house) and at.covers(place) }
}

proof fn has_the_sentence(found: Findings, text: Str, house: Style, at: Excerpt) {
  require found.describes(text, house), at.is_from(text, house)
  claim at.sentence.start < at.sentence.end <= at.paragraph.end - at.paragraph.start
  claim check_sentence(at.wording, at.quoted, house) returns _
  claim found.has_just(check_sentence(at.wording, at.quoted, house), Span {
    start: at.start(),
    end: at.end(),
  })

  spec inner = check_paragraph(
    at.paragraph.of(text),
    found.carried[at.paragraph.start..at.paragraph.end],
    house,
  )
  prove found.has_just(inner, at.paragraph)
  prove inner.has_just(check_sentence(at.wording, at.quoted, house), at.sentence)
}

spec fn is_in_paragraph(text: Str, inner: Span) -> Bool {
  any place: Span {
    paragraphs.is_paragraph(text, place.start, place.end)
      and place.start <= inner.start < inner.end <= place.end
  }
}

pub spec fn Warning.is_moved(self, original: Warning, by: Int) -> Bool {
  @kind == original.kind
    and @span.start == original.span.start + by
    and @span.end == original.span.end + by
}

spec fn Sentence.is_moved(self, original: Sentence, by: Int) -> Bool {
  @length == original.length
    and @span.start == original.span.start + by
    and @span.end == original.span.end + by
}

spec fn Findings.fit_in(self, size: Int) -> Bool {
  (every each in @sentences { each.span.start < each.span.end <= size })
    and every each in @warnings { each.span.start < each.span.end <= size }
}

spec fn Findings.are_within(self, places: [Span]) -> Bool {
  (every each in @sentences {
    any place in places { place.start <= each.span.start < each.span.end <= place.end }
  })
    and every each in @warnings {
      any place in places { place.start <= each.span.start < each.span.end <= place.end }
    }
}

// What starts in `place` is what `inner` has, moved there.
spec fn Findings.has_just(self, inner: Findings, place: Span) -> Bool {
  (every original in inner.warnings {
    any each in @warnings { each.is_moved(original, place.start) }
  })
    and (every original in inner.sentences {
      any each in @sentences { each.is_moved(original, place.start) }
    })
    and (every each in @warnings {
      if place.start <= each.span.start < place.end {
        any original in inner.warnings { each.is_moved(original, place.start) }
      }
    })
    and (every each in @sentences {
      if place.start <= each.span.start < place.end {
        any original in inner.sentences { each.is_moved(original, place.start) }
      }
    })
}
