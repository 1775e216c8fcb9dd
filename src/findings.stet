// Checks a text against the house style.
part proofs/findings, proofs/rechecking

import ./change { Change }
import ./long_quotes
import ./paragraphs
import ./passives
import ./phrases
import ./quotes
import ./sentences
import ./span { Span }
import ./style { Style }
import ./words

pub table Kind | title: Str {
  long         | "Long sentence"
  jargon       | "Jargon"
  passive      | "Likely passive"
}

// `span` covers the flagged words, which for a long sentence are all of them.
pub data Warning { kind: Kind, span: Span }

// `length` counts the words that aren't quoted.
pub data Sentence { span: Span, length: Size }

// The lists are in the order of the text. `carried` flags each byte of a whole text that's in a
// quotation of several paragraphs.
pub data Findings {
  sentences: List<Sentence> = [],
  warnings: List<Warning> = [],
  carried: List<Bool> = [],
}

pub fn check(text: Str, house: Style) -> Findings {
  claim result.describes(text, house)

  carried = long_quotes.quoted_bytes(text)
  Findings { ..check_stretch(text, carried, house), carried }
}

fn check_stretch(text: Str, carried: [Bool], house: Style) -> Findings {
  require carried.size == text.size
  claim result.has_paragraphs(text, carried, house)

  var found = Findings {}
  all = paragraphs.find(text)
  for done, place in all {
    invariant found.are_within(all[..done])
    invariant every earlier in all[..done] { found.has_paragraph(text, carried, house, earlier) }

    found.add(check_paragraph(place.of(text), carried[place.start..place.end], house), place.start)
  }

  found
}

// These are just the findings of the text's paragraphs. proofs/findings.stet shows that they keep
// the rules.
pub spec fn Findings.describes(self, text: Str, house: Style) -> Bool {
  long_quotes.quoted_bytes(text) returns _
    and @carried == long_quotes.quoted_bytes(text)
    and @has_paragraphs(text, @carried, house)
}

spec fn Findings.has_paragraphs(self, text: Str, carried: [Bool], house: Style) -> Bool {
  carried.size == text.size
    and (every each in @sentences { is_in_paragraph(text, each.span) })
    and (every each in @warnings { is_in_paragraph(text, each.span) })
    and every place: Span {
      if paragraphs.is_paragraph(text, place.start, place.end) {
        @has_paragraph(text, carried, house, place)
      }
    }
}

// Adds a paragraph's own quotations to those that are `carried` into it or out of it.
fn all_quoted(paragraph: Str, carried: [Bool]) -> List<Bool> {
  claim result.size == paragraph.size
  claim every at, is_quoted in result {
    is_quoted == (quotes.quoted_bytes(paragraph)[at] or carried[at])
  }

  own = quotes.quoted_bytes(paragraph)
  List.filled_by(paragraph.size, at => own[at] or carried[at])
}

fn check_paragraph(text: Str, carried: [Bool], house: Style) -> Findings {
  spec flags = all_quoted(text, carried)
  spec places = sentences.find(text, flags, house.abbreviations)

  // A paragraph's findings are just those of its sentences.
  claim result.are_within(places) and result.fit_in(text.size)
  claim all_quoted(text, carried) returns _
    and sentences.find(text, flags, house.abbreviations) returns _
  claim every place in places {
    check_sentence(place.of(text), flags[place.start..place.end], house) returns _
      and result.has_just(
        check_sentence(place.of(text), flags[place.start..place.end], house),
        place,
      )
  }

  var found = Findings {}
  quoted = all_quoted(text, carried)
  all = sentences.find(text, quoted, house.abbreviations)
  for done, place in all {
    invariant found.are_within(all[..done])
    invariant every earlier in all[..done] {
      check_sentence(earlier.of(text), quoted[earlier.start..earlier.end], house) returns _
        and found.has_just(
          check_sentence(earlier.of(text), quoted[earlier.start..earlier.end], house),
          earlier,
        )
    }

    found.add(check_sentence(place.of(text), quoted[place.start..place.end], house), place.start)
  }

  found
}

// Returns what `check` would for `text`, which has just had this change. Only a long quotation
// reaches across an empty line. So it's enough to take the change, and whatever has gone into or
// out of one of those, and check the stretch between the nearest two such lines again.
pub fn Findings.after(self, change: Change, text: Str, house: Style) -> Findings {
  claim every before: Text {
    if @describes(before, house) and change.turns(before, text) { result.describes(text, house) }
  }

  changed = change.inserted_span()
  carried = long_quotes.quoted_bytes(text)
  start = empty_line_before(text, same_start(carried[..changed.start], @carried[..changed.start]))
  end = empty_line_after(
    text,
    text.size - same_end(carried[changed.end..], @carried[change.removed.end..]),
  )
  growth = changed.end - change.removed.end

  middle = check_stretch(text[start..end], carried[start..end], house)
  found = @spliced(middle, start, end, growth, carried)
  prove every before: Text {
    if @describes(before, house) and change.turns(before, text) { found.describes(text, house) }
  } by {
    prove share(before, 0, start, text, 0)
      and share(before, end - growth, before.size, text, growth)
    prove @carried[..start] == found.carried[..start]
      and @carried[end - growth..] == found.carried[end..]
    one_stretch_is_enough(self, before, middle, found, text, start, end, house)
  }

  found
}

// Puts `middle` from `start` to `end`, and moves what comes after that by `growth`.
fn Findings.spliced(
  self,
  middle: Findings,
  start: Size,
  end: Size,
  growth: Int,
  take carried: List<Bool>,
) -> Findings {
  spec size = (old carried).size
  claim result.carried == old carried
  claim if start <= end <= size
      and start <= end - growth <= size - growth
      and @fit_in(size - growth)
      and middle.fit_in(end - start) {
    result.is_spliced(self, middle, start, end, growth)
  }

  var found = @starting_in(0, start)
  found.add(middle, start)
  found.add(@starting_in(end - growth, Int.max_value()), growth)
  found.carried = carried
  found
}

// These return how many flags the two lists have in common at that end, which is usually all.
fn same_start(one: [Bool], other: [Bool]) -> Size {
  claim result <= min(one.size, other.size) and one[..result] == other[..result]

  if one == other { one.size } else { one.common_prefix(other).size }
}

fn same_end(one: [Bool], other: [Bool]) -> Size {
  claim result <= min(one.size, other.size)
    and one[one.size - result..] == other[other.size - result..]

  if one == other { one.size } else { one.reversed().common_prefix(other.reversed()).size }
}

fn empty_line_before(text: Str, at: Size) -> Size {
  claim at <= text.size and (result == 0 or (result < at and paragraphs.is_break(text, result)))

  if text.bytes[..at].find_last_bytes("\n\n") is some(found) { found + 1 } else { 0 }
}

fn empty_line_after(text: Str, at: Size) -> Size {
  claim result == text.size or (at < result and paragraphs.is_break(text, result))

  if text.bytes[at..].find_bytes("\n\n") is some(found) { at + found + 1 } else { text.size }
}

fn Findings.starting_in(self, from: Int, to: Int) -> Findings {
  Findings {
    sentences: @sentences.filter(each => from <= each.span.start < to),
    warnings: @warnings.filter(each => from <= each.span.start < to),
  }
}

fn Findings.add(edit self, later: Findings, offset: Int) {
  claim @sentences.size == old @sentences.size + later.sentences.size
  claim @sentences[..old @sentences.size] == old @sentences
  claim every index, each in later.sentences {
    @sentences[old @sentences.size + index].is_moved(each, offset)
  }

  claim @warnings.size == old @warnings.size + later.warnings.size
  claim @warnings[..old @warnings.size] == old @warnings
  claim every index, each in later.warnings {
    @warnings[old @warnings.size + index].is_moved(each, offset)
  }

  for each in later.sentences {
    @sentences.push(Sentence { ..each, span: each.span.shifted(offset) })
  }

  for each in later.warnings {
    @warnings.push(Warning { ..each, span: each.span.shifted(offset) })
  }
}

fn check_sentence(text: Str, quoted: [Bool], house: Style) -> Findings {
  spec all_words = words.find(text)
  spec unquoted_words = all_words.count(word => quoted.get(word.start) == false)
  require quoted.size == text.size
  claim words.find(text) returns _
    and (all_words.is_empty() or wording_warnings(text, all_words, quoted, house) returns _)
  claim result.fit_in(text.size)
  claim result.sentences
    == if all_words.is_empty() {
      []
    } else {
      [Sentence { span: Span { start: 0, end: text.size }, length: unquoted_words }]
    }

  claim every warning in result.warnings {
    any word in all_words { word.start == warning.span.start }
  }

  // It's marked long just when its unquoted words pass the limit.
  claim result.warnings.any(each => each.kind is :long) == (unquoted_words > house.max_words)
  claim every warning in result.warnings {
    if warning.kind is :long {
      warning.span.start == all_words[0].start and warning.span.end == text.size
    } else {
      wording_warnings(text, all_words, quoted, house).has(warning)
    }
  }

  claim all_words.is_empty() or every warning in wording_warnings(text, all_words, quoted, house) {
    result.warnings.has(warning)
  }

  word_spans = words.find(text)
  if word_spans.is_empty() { return Findings {} }

  length = word_spans.count(word => not quoted[word.start])
  var warnings = List<Warning>()
  if length > house.max_words {
    warnings.push(Warning {
      kind: :long,
      span: Span { start: word_spans[0].start, end: text.size },
    })
  }

  warnings.append(wording_warnings(text, word_spans, quoted, house))
  warnings.sort_by(warning => warning.span.start)
  Findings { sentences: [Sentence { span: Span { start: 0, end: text.size }, length }], warnings }
}

fn wording_warnings(text: Str, word_spans: [Span], quoted: [Bool], house: Style) -> List<Warning> {
  proved require span.are_in_order(word_spans, text.size)

  claim every warning in result {
    warning.kind is not :long
      and warning.span.start < warning.span.end <= text.size
      and any word in word_spans { word.start == warning.span.start }
  }

  // Nothing that's quoted is flagged.
  claim every warning in result {
    every at in warning.span.start..warning.span.end { not quoted[at] }
  }

  claim phrases.find_all(text, word_spans, house) returns _

  // Jargon is a phrase that was found, and overlaps no other jargon.
  claim every warning in result {
    if warning.kind is :jargon {
      (any each in phrases.find_all(text, word_spans, house) { each.span == warning.span })
        and every other in result {
          other.kind is not :jargon or other == warning or not other.span.overlaps(warning.span)
        }
    }
  }

  // An unquoted phrase is marked, or else one that overlaps it and is at least as long.
  claim every each in phrases.find_all(text, word_spans, house) {
    (any at in each.span.start..each.span.end { quoted[at] })
      or any winner in phrases.find_all(text, word_spans, house) {
        winner.length >= each.length
          and winner.span.overlaps(each.span)
          and result.has(Warning { kind: :jargon, span: winner.span })
      }
  }

  matches = phrases.find_all(text, word_spans, house).filter(each => is_unquoted(each.span, quoted))
  verbs = passives.find(text, word_spans, house).filter(verb => is_unquoted(verb, quoted))
  phrases.keep_longest(matches).map(each => Warning { kind: :jargon, span: each.span })
    + verbs.map(verb => Warning { kind: :passive, span: verb })
}

fn is_unquoted(place: Span, quoted: [Bool]) -> Bool { not quoted[place.start..place.end].has(true) }
