// Finds where the sentences of a paragraph begin and end.
import unicode
import ./span { Span }
import ./words { all_between, char_at, char_before, char_starting, chars, is_word_char, skip_while }

// Each sentence includes its closing punctuation, and has no space at either end. `quoted` has a
// flag for each byte.
pub fn find(paragraph: Str, quoted: [Bool], abbreviations: [Text]) -> List<Span> {
  require quoted.size == paragraph.size

  claim span.are_in_order(result, paragraph.size)
  claim every each in result {
    paragraph.is_boundary(each.start) and paragraph.is_boundary(each.end)
  }

  // Only spaces are left out.
  claim every at in 0..paragraph.size {
    if char_starting(paragraph, at) is some(char) and not char.is_space() {
      any sentence in result { sentence.start <= at < sentence.end }
    }
  }

  // A sentence that has more text after it ends at a stop, which is neither a decimal point nor the
  // end of a listed abbreviation.
  claim every sentence in result {
    all_between(paragraph, sentence.end, paragraph.size, char => char.is_space())
      or any stop in sentence.start..sentence.end {
        is_last_stop(paragraph, stop, sentence.end)
          and not is_before_digit(paragraph.bytes, stop)
          and not is_abbreviation_stop(paragraph, stop, abbreviations)
      }
  }

  // Any other stop that's followed by a space ends one, outside a quotation.
  claim every at in 0..paragraph.size {
    if is_plain_stop(paragraph.bytes, at)
        and not quoted[at + 1]
        and not is_abbreviation_stop(paragraph, at, abbreviations) {
      any sentence in result { sentence.end == at + 1 }
    }
  }

  var found = List<Span>(), from = 0
  stops = find_stops(paragraph, quoted, abbreviations)
  for done, stop in stops {
    invariant span.are_in_order(found, from) and from <= paragraph.size
    invariant every i in done..stops.size { from <= stops[i] }
    invariant every at in 0..from {
      if char_starting(paragraph, at) is some(char) and not char.is_space() {
        any sentence in found { sentence.start <= at < sentence.end }
      }
    }

    invariant found.size == done
    invariant every i in 0..done {
      found[i].start <= stops[i] < found[i].end and is_last_stop(paragraph, stops[i], found[i].end)
    }

    end = after_closers(paragraph, stop)
    found.push(Span { start: after_spaces(paragraph, from), end })
    from = end
  }

  // What follows the last stop is a sentence too.
  start = after_spaces(paragraph, from)
  end = words.skip_back_while(paragraph, paragraph.size, char => char.is_space())
  if start < end { found.push(Span { start, end }) }
  found
}

// Returns the offset of each full stop, question mark or exclamation mark that ends a sentence.
fn find_stops(text: Str, quoted: [Bool], abbreviations: [Text]) -> List<Size> {
  require quoted.size == text.size

  claim every stop in result { stop < text.size and text[stop] is '.' | '?' | '!' }
  claim every stop in result { after_closers(text, stop) returns _ }
  claim every i in 0..result.size {
    every j in 0..i { after_closers(text, result[j]) <= result[i] }
  }

  // A decimal point never ends a sentence.
  claim every stop in result { not is_before_digit(text.bytes, stop) }

  // Nor does a listed abbreviation.
  claim every stop in result { not is_abbreviation_stop(text, stop, abbreviations) }

  // Any other stop that's followed by a space does, outside a quotation.
  claim every at in 0..text.size {
    if is_plain_stop(text.bytes, at)
        and not quoted[at + 1]
        and not is_abbreviation_stop(text, at, abbreviations) {
      result.has(at)
    }
  }

  // A stop's closing marks may include a link's target, whose own stops end nothing.
  var stops = List<Size>(), marks_end = 0
  for at in 0..text.size {
    invariant every stop in stops {
      stop < at and after_closers(text, stop) returns _ and after_closers(text, stop) <= marks_end
    }

    invariant every inside in at..marks_end { not is_spaced_stop(text.bytes, inside) }

    if text[at] is not '.' | '?' | '!' or at < marks_end { continue }
    marks_end = after_closers(text, at)
    if is_break_after(text, quoted, at, marks_end)
        and not abbreviations.any(listed => ends_in_abbreviation(text, at + 1, listed)) {
      stops.push(at)
    }
  }

  stops
}

// `end` is after the stop's closing marks.
fn is_break_after(text: Str, quoted: [Bool], stop: Size, end: Size) -> Bool {
  next = char_at(text, end) else return true
  if not next.is_space() or quoted[end] { return false }

  // A sentence can carry on after `asks "Why?"`, `(see below.)` or `wait...`.
  may_carry_on = end > stop + 1 or (stop > 0 and text[stop - 1] == '.')
  not (may_carry_on and next_is_lower_case(text, end))
}

// Returns the offset after a stop, and the quotation marks, brackets, footnotes' marks and links'
// targets that follow it.
fn after_closers(text: Str, stop: Size) -> Size {
  claim stop < result <= text.size
    and text.is_boundary(result)
    and are_closing_marks(text, stop + 1, result)
  claim every at in stop + 1..result { not is_spaced_stop(text.bytes, at) }
  claim if text.get(stop + 1) is some(' ' | '0'..='9') { result == stop + 1 }

  var end = skip_while(text, stop + 1, words.is_closer)
  while (words.footnote_size(text.bytes[end..]) else target_size(text.bytes, end)) is some(size) {
    end = skip_while(text, end + size, words.is_closer)
  }

  end
}

// Returns none unless a link's target, in its brackets, starts here. It can't hold another link, or
// the end of a sentence.
fn target_size(text: [u8], start: Size) -> Size? {
  claim if result is some(size) {
    is_target(text, start, start + size)
      and every at in start..start + size { not is_spaced_stop(text, at) }
  }

  if not text[start - 1..].starts_with("](") { return none }
  var depth = 0
  for at in start..text.size {
    match text[at..] {
      [']', '(', ..] | ['.' | '?' | '!', ' ' | '\t' | '\n', ..] => return none
      [')', ..] if depth == 1 => return at + 1 - start
      [')', ..] => depth -= 1
      ['(', ..] => depth += 1
      else => {}
    }
  }

  none
}

fn after_spaces(text: Str, from: Size) -> Size { skip_while(text, from, char => char.is_space()) }

fn next_is_lower_case(text: Str, from: Size) -> Bool {
  char_at(text, after_spaces(text, from)) is some(next) and unicode.is_lower(next)
}

// Divides a sentence after each listed abbreviation. A part runs from its first word to its last.
pub fn parts(sentence: Str, abbreviations: [Text]) -> List<Span> {
  var found = List<Span>(), is_divided = true
  for word in words.find(sentence) {
    if is_divided { found.push(word) } else { found[found.size - 1].end = word.end }
    is_divided = sentence[word.end..].starts_with(".")
      and abbreviations.any(listed => ends_in_abbreviation(sentence, word.end + 1, listed))
  }

  found
}

fn ends_in_abbreviation(text: Str, end: Size, listed: Str) -> Bool {
  require text.is_boundary(end)
  claim result == ends_in(chars(text[..end]), chars(listed))

  var start = end, unmatched = listed.size
  while char_before(listed, unmatched) is some(wanted) {
    invariant ends_in(chars(text[..start]), chars(listed[..unmatched]))
      == ends_in(chars(text[..end]), chars(listed))

    typed = char_before(text, start) else return false
    start -= typed.utf8_size()
    if wanted == ' ' and typed.is_space() {
      if char_before(text, start) is some(earlier) and earlier.is_space() { continue }
    } else if typed != wanted and words.fold_char(typed) != wanted {
      return false
    }

    unmatched -= wanted.utf8_size()
  }

  not is_inside_word(text, start)
}

// A digit doesn't count, so that "5p.m." ends in "p.m.".
fn is_inside_word(text: Str, at: Size) -> Bool {
  require text.is_boundary(at)
  claim result == not word_can_follow(chars(text[..at]))

  previous = char_before(text, at) else return false
  if previous is '\'' | '’' {
    return char_before(text, at - previous.utf8_size()) is some(owner) and is_word_char(owner)
  }

  is_word_char(previous) and not previous.is_digit()
}

// Only closing marks come between this stop and `end`.
spec fn is_last_stop(text: Str, stop: Int, end: Int) -> Bool {
  0 <= stop < text.size and text[stop] is '.' | '?' | '!' and are_closing_marks(text, stop + 1, end)
}

// A footnote's mark and a link's target count as closing marks.
spec fn are_closing_marks(text: Str, from: Int, to: Int) -> Bool {
  every at in from..to {
    char_starting(text, at) is none | some('"' | '\'' | '”' | '’' | ')' | ']' | '*' | '_')
      or any start in from..=at {
        any end in at + 1..=to {
          words.is_footnote(text.bytes, start, end) or is_target(text.bytes, start, end)
        }
      }
  }
}

spec fn is_target(text: [u8], start: Int, end: Int) -> Bool {
  0 < start < end <= text.size
    and text[start - 1] == ']'
    and text[start] == '('
    and text[end - 1] == ')'
}

spec fn is_spaced_stop(text: [u8], at: Int) -> Bool {
  0 <= at < text.size - 1 and text[at] is '.' | '?' | '!' and text[at + 1] == ' '
}

spec fn is_before_digit(text: [u8], at: Int) -> Bool {
  0 <= at < text.size - 1 and '0' <= text[at + 1] <= '9'
}

spec fn is_plain_stop(text: [u8], at: Int) -> Bool {
  0 < at and is_spaced_stop(text, at) and text[at - 1] != '.'
}

spec fn is_abbreviation_stop(text: Str, stop: Int, abbreviations: [Text]) -> Bool {
  text.is_boundary(stop + 1)
    and any listed in abbreviations { ends_in(chars(text[..stop + 1]), chars(listed)) }
}

// What's typed ends in the abbreviation, and that starts a word. A space in the abbreviation stands
// for any run of spaces or line breaks.
spec fn ends_in(typed: [Char], listed: [Char]) -> Bool {
  decreases typed.size

  wanted = listed.last() else return word_can_follow(typed)
  last = typed.last() else return false
  before = typed[..typed.size - 1]
  if wanted == ' ' and last.is_space() and before.last() is some(earlier) and earlier.is_space() {
    return ends_in(before, listed)
  }

  stands_for(last, wanted) and ends_in(before, listed[..listed.size - 1])
}

spec fn stands_for(typed: Char, listed: Char) -> Bool {
  typed == listed or (listed == ' ' and typed.is_space()) or match typed {
    '’' => listed == '\''
    '\u{2010}' | '\u{2011}' => listed == '-'
    else => listed == unicode.lower_char(typed)
  }
}

// A word can start anywhere but after a letter, or after an apostrophe that's part of a word.
spec fn word_can_follow(typed: [Char]) -> Bool {
  match typed {
    [] => true
    [.., owner, '\'' | '’'] => not is_word_char(owner)
    [.., last] => last.is_digit() or not is_word_char(last)
  }
}
