// Checks a text against the house style.
part proofs/findings, proofs/rechecking

import ./change { Change }
import ./paragraphs
import ./passives
import ./phrases
import ./quotes
import ./sentences
import ./span { Span }
import ./style { Style }
import ./words

pub table Kind | title: Str {
  long         | "Long sentence"
  jargon       | "Jargon"
  passive      | "Likely passive"
}

// `span` covers the flagged words, which for a long sentence are all of them.
pub data Warning { kind: Kind, span: Span }

// `length` counts the words that aren't quoted.
pub data Sentence { span: Span, length: Size }

// Both lists are in the order of the text.
pub data Findings { sentences: List<Sentence> = [], warnings: List<Warning> = [] }

pub fn check(text: Str, house: Style) -> Findings {
  claim result.describes(text, house)

  var found = Findings {}
  all = paragraphs.find(text)
  for done, place in all {
    invariant found.are_within(all[..done])
    invariant every earlier in all[..done] {
      check_paragraph(earlier.of(text), house) returns _
        and found.has_just(check_paragraph(earlier.of(text), house), earlier)
    }

    found.add(check_paragraph(place.of(text), house), place.start)
  }

  found
}

// These are just the findings of the text's paragraphs. proofs/findings.stet shows that they keep
// the rules.
pub spec fn Findings.describes(self, text: Str, house: Style) -> Bool {
  (every each in @sentences { is_in_paragraph(text, each.span) })
    and (every each in @warnings { is_in_paragraph(text, each.span) })
    and every place: Span {
      if paragraphs.is_paragraph(text, place.start, place.end) {
        check_paragraph(place.of(text), house) returns _
          and @has_just(check_paragraph(place.of(text), house), place)
      }
    }
}

fn check_paragraph(text: Str, house: Style) -> Findings {
  spec flags = quotes.quoted_bytes(text)
  spec places = sentences.find(text, flags, house.abbreviations)

  // A paragraph's findings are just those of its sentences.
  claim result.are_within(places) and result.fit_in(text.size)
  claim quotes.quoted_bytes(text) returns _
    and sentences.find(text, flags, house.abbreviations) returns _
  claim every place in places {
    check_sentence(place.of(text), flags[place.start..place.end], house) returns _
      and result.has_just(
        check_sentence(place.of(text), flags[place.start..place.end], house),
        place,
      )
  }

  var found = Findings {}
  quoted = quotes.quoted_bytes(text)
  all = sentences.find(text, quoted, house.abbreviations)
  for done, place in all {
    invariant found.are_within(all[..done])
    invariant every earlier in all[..done] {
      check_sentence(earlier.of(text), quoted[earlier.start..earlier.end], house) returns _
        and found.has_just(
          check_sentence(earlier.of(text), quoted[earlier.start..earlier.end], house),
          earlier,
        )
    }

    found.add(check_sentence(place.of(text), quoted[place.start..place.end], house), place.start)
  }

  found
}

// Returns what `check` would for `text`, which has just had this change. Nothing reaches across an
// empty line, so only the stretch between the nearest two is checked again.
pub fn Findings.after(self, change: Change, text: Str, house: Style) -> Findings {
  claim every before: Text {
    if @describes(before, house) and change.turns(before, text) { result.describes(text, house) }
  }

  changed = change.inserted_span()
  start = empty_line_before(text, changed.start)
  end = empty_line_after(text, changed.end)
  growth = changed.end - change.removed.end

  var found = @starting_in(0, start)
  found.add(check(text[start..end], house), start)
  found.add(@starting_in(end - growth, Int.max_value()), growth)
  prove every before: Text {
    if @describes(before, house) and change.turns(before, text) { found.describes(text, house) }
  } by {
    spec middle = check(text[start..end], house)
    fits_its_text(self, before, house)
    fits_its_text(middle, text[start..end], house)
    prove found.copies(self, 0, start, 0)
    prove found.copies(middle, 0, end - start, start)
    prove found.copies(self, end - growth, before.size, growth)
    prove found.fit_in(text.size)
    carries_over(self, before, 0, start, found, text, 0, house)
    carries_over(middle, text[start..end], 0, end - start, found, text, start, house)
    carries_over(self, before, end - growth, before.size, found, text, growth, house)
    three_parts(found, text, house, start, end)
  }

  found
}

fn empty_line_before(text: Str, at: Size) -> Size {
  claim at <= text.size and (result == 0 or (result < at and paragraphs.is_break(text, result)))

  if text[..at].cut_last_text("\n\n") is (before, some(_)) { before.size + 1 } else { 0 }
}

fn empty_line_after(text: Str, at: Size) -> Size {
  claim result == text.size or (at < result and paragraphs.is_break(text, result))

  if text[at..].cut_text("\n\n") is (before, some(_)) { at + before.size + 1 } else { text.size }
}

fn Findings.starting_in(self, from: Int, to: Int) -> Findings {
  Findings {
    sentences: @sentences.filter(each => from <= each.span.start < to),
    warnings: @warnings.filter(each => from <= each.span.start < to),
  }
}

fn Findings.add(edit self, later: Findings, offset: Int) {
  claim @sentences.size == old @sentences.size + later.sentences.size
  claim @sentences[..old @sentences.size] == old @sentences
  claim every index, each in later.sentences {
    @sentences[old @sentences.size + index].is_moved(each, offset)
  }

  claim @warnings.size == old @warnings.size + later.warnings.size
  claim @warnings[..old @warnings.size] == old @warnings
  claim every index, each in later.warnings {
    @warnings[old @warnings.size + index].is_moved(each, offset)
  }

  for each in later.sentences {
    @sentences.push(Sentence { ..each, span: each.span.shifted(offset) })
  }

  for each in later.warnings {
    @warnings.push(Warning { ..each, span: each.span.shifted(offset) })
  }
}

fn check_sentence(text: Str, quoted: [Bool], house: Style) -> Findings {
  spec all_words = words.find(text)
  spec unquoted_words = all_words.count(word => quoted.get(word.start) == false)
  require quoted.size == text.size
  claim words.find(text) returns _
    and (all_words.is_empty() or wording_warnings(text, all_words, quoted, house) returns _)
  claim result.fit_in(text.size)
  claim result.sentences
    == if all_words.is_empty() {
      []
    } else {
      [Sentence { span: Span { start: 0, end: text.size }, length: unquoted_words }]
    }

  claim every warning in result.warnings {
    any word in all_words { word.start == warning.span.start }
  }

  // It's marked long just when its unquoted words pass the limit.
  claim result.warnings.any(each => each.kind is :long) == (unquoted_words > house.max_words)
  claim every warning in result.warnings {
    if warning.kind is :long {
      warning.span.start == all_words[0].start and warning.span.end == text.size
    } else {
      wording_warnings(text, all_words, quoted, house).has(warning)
    }
  }

  claim all_words.is_empty() or every warning in wording_warnings(text, all_words, quoted, house) {
    result.warnings.has(warning)
  }

  word_spans = words.find(text)
  if word_spans.is_empty() { return Findings {} }

  length = word_spans.count(word => not quoted[word.start])
  var warnings = List<Warning>()
  if length > house.max_words {
    warnings.push(Warning {
      kind: :long,
      span: Span { start: word_spans[0].start, end: text.size },
    })
  }

  warnings.append(wording_warnings(text, word_spans, quoted, house))
  warnings.sort_by(warning => warning.span.start)
  Findings { sentences: [Sentence { span: Span { start: 0, end: text.size }, length }], warnings }
}

fn wording_warnings(text: Str, word_spans: [Span], quoted: [Bool], house: Style) -> List<Warning> {
  proved require span.are_in_order(word_spans, text.size)

  claim every warning in result {
    warning.kind is not :long
      and warning.span.start < warning.span.end <= text.size
      and any word in word_spans { word.start == warning.span.start }
  }

  // Nothing that's quoted is flagged.
  claim every warning in result {
    every at in warning.span.start..warning.span.end { not quoted[at] }
  }

  claim phrases.find_all(text, word_spans, house) returns _

  // Jargon is a phrase that was found, and overlaps no other jargon.
  claim every warning in result {
    if warning.kind is :jargon {
      (any each in phrases.find_all(text, word_spans, house) { each.span == warning.span })
        and every other in result {
          other.kind is not :jargon or other == warning or not other.span.overlaps(warning.span)
        }
    }
  }

  // An unquoted phrase is marked, or else one that overlaps it and is at least as long.
  claim every each in phrases.find_all(text, word_spans, house) {
    (any at in each.span.start..each.span.end { quoted[at] })
      or any winner in phrases.find_all(text, word_spans, house) {
        winner.length >= each.length
          and winner.span.overlaps(each.span)
          and result.has(Warning { kind: :jargon, span: winner.span })
      }
  }

  matches = phrases.find_all(text, word_spans, house).filter(each => is_unquoted(each.span, quoted))
  verbs = passives.find(text, word_spans, house).filter(verb => is_unquoted(verb, quoted))
  phrases.keep_longest(matches).map(each => Warning { kind: :jargon, span: each.span })
    + verbs.map(verb => Warning { kind: :passive, span: verb })
}

fn is_unquoted(place: Span, quoted: [Bool]) -> Bool { not quoted[place.start..place.end].has(true) }
