// Checks a text against the house style.
import ./change { Change }
import ./paragraphs
import ./passives
import ./phrases
import ./quotes
import ./sentences
import ./span { Span }
import ./style { Style }
import ./words

pub table Kind | title: Str {
  long         | "Long sentence"
  jargon       | "Jargon"
  passive      | "Likely passive"
}

// `span` covers the flagged words, which for a long sentence are all of them.
pub data Warning { kind: Kind, span: Span }

// `length` counts the words that aren't quoted.
pub data Sentence { span: Span, length: Size }

// Both lists are in the order of the text.
pub data Findings { sentences: List<Sentence> = [], warnings: List<Warning> = [] }

pub fn check(text: Str, house: Style) -> Findings {
  var found = Findings {}
  for place in paragraphs.find(text) {
    paragraph = place.of(text)
    quoted = quotes.quoted_bytes(paragraph)
    for sentence in sentences.find(paragraph, quoted, house.abbreviations) {
      flags = quoted[sentence.start..sentence.end]
      found.add(check_sentence(sentence.of(paragraph), flags, house), place.start + sentence.start)
    }
  }

  found
}

// Returns what `check` would for `text`, which has just had this change. Nothing reaches across an
// empty line, so only the stretch between the nearest two is checked again.
pub fn Findings.after(self, change: Change, text: Str, house: Style) -> Findings {
  changed = change.inserted_span()
  start = if text[..changed.start].cut_last_text("\n\n") is (before, some(_)) {
    before.size
  } else {
    0
  }

  end = changed.end + text[changed.end..].cut_text("\n\n").0.size
  growth = changed.end - change.removed.end

  var found = @starting_in(0, start)
  found.add(check(text[start..end], house), start)
  found.add(@starting_in(end - growth, Int.max_value()), growth)
  found
}

fn Findings.starting_in(self, from: Int, to: Int) -> Findings {
  Findings {
    sentences: @sentences.filter(each => from <= each.span.start < to),
    warnings: @warnings.filter(each => from <= each.span.start < to),
  }
}

fn Findings.add(edit self, later: Findings, offset: Int) {
  for each in later.sentences {
    @sentences.push(Sentence { ..each, span: each.span.shifted(offset) })
  }

  for each in later.warnings {
    @warnings.push(Warning { ..each, span: each.span.shifted(offset) })
  }
}

fn check_sentence(text: Str, quoted: [Bool], house: Style) -> Findings {
  word_spans = words.find(text)
  if word_spans.is_empty() { return Findings {} }

  length = word_spans.count(word => not quoted[word.start])
  var warnings = List<Warning>()
  if length > house.max_words {
    warnings.push(Warning {
      kind: :long,
      span: Span { start: word_spans[0].start, end: text.size },
    })
  }

  warnings.append(wording_warnings(text, word_spans, quoted, house))
  warnings.sort_by(warning => warning.span.start)
  Findings { sentences: [Sentence { span: Span { start: 0, end: text.size }, length }], warnings }
}

fn wording_warnings(text: Str, word_spans: [Span], quoted: [Bool], house: Style) -> List<Warning> {
  proved require span.are_in_order(word_spans, text.size)

  // Nothing that's quoted is flagged.
  claim every warning in result {
    every at in warning.span.start..warning.span.end { not quoted[at] }
  }

  matches = phrases.find_all(text, word_spans, house).filter(each => is_unquoted(each.span, quoted))
  verbs = passives.find(text, word_spans, house).filter(verb => is_unquoted(verb, quoted))
  phrases.keep_longest(matches).map(each => Warning { kind: :jargon, span: each.span })
    + verbs.map(verb => Warning { kind: :passive, span: verb })
}

fn is_unquoted(place: Span, quoted: [Bool]) -> Bool { not quoted[place.start..place.end].has(true) }
