// Finds where the sentences of a paragraph begin and end.
import unicode
import ./span { Span }
import ./words { char_at, char_before, is_word_char, skip_while }

// Each sentence includes its closing punctuation, and has no space at either end. `quoted` has a
// flag for each byte.
pub fn find(paragraph: Str, quoted: [Bool], abbreviations: [Text]) -> List<Span> {
  require quoted.size == paragraph.size

  ends = find_stops(paragraph, quoted, abbreviations).map(stop => after_closers(paragraph, stop))
  var found = List<Span>(), from = 0
  for end in ends + [paragraph.size] {
    start = skip_while(paragraph[..end], from, char => char.is_space())
    sentence = unicode.trim(paragraph[start..end])
    if not sentence.is_empty() { found.push(Span { start, end: start + sentence.size }) }
    from = end
  }

  found
}

// Returns the offset of each full stop, question mark or exclamation mark that ends a sentence.
fn find_stops(text: Str, quoted: [Bool], abbreviations: [Text]) -> List<Size> {
  require quoted.size == text.size

  // A decimal point never ends a sentence.
  claim every stop in result { not is_before_digit(text.bytes, stop) }

  // Nor does a listed abbreviation.
  claim every stop in result {
    every listed in abbreviations {
      not (spells(text.bytes, stop + 1, listed.bytes)
        and starts_word(text.bytes, stop + 1 - listed.size))
    }
  }

  // Any other stop that's followed by a space does, outside a quotation.
  claim every at in 0..text.size {
    if is_plain_stop(text.bytes, at)
        and not quoted[at + 1]
        and every listed in abbreviations { not spells(text.bytes, at + 1, listed.bytes) } {
      result.has(at)
    }
  }

  var stops = List<Size>()
  for at in 0..text.size {
    if text[at] is '.' | '?' | '!'
        and is_break_after(text, quoted, at)
        and not abbreviations.any(listed => ends_in_abbreviation(text, at + 1, listed)) {
      stops.push(at)
    }
  }

  stops
}

fn is_break_after(text: Str, quoted: [Bool], stop: Size) -> Bool {
  end = after_closers(text, stop)
  next = char_at(text, end) else return true
  if not next.is_space() or quoted[end] { return false }

  // A sentence can carry on after `asks "Why?"`, `(see below.)` or `wait...`.
  may_carry_on = end > stop + 1 or (stop > 0 and text[stop - 1] == '.')
  not (may_carry_on and next_is_lower_case(text, end))
}

// Returns the offset after a stop, and the quotation marks and brackets that follow it.
fn after_closers(text: Str, stop: Size) -> Size {
  skip_while(text, stop + 1, char => char is '"' | '\'' | '”' | '’' | ')' | ']' | '*' | '_')
}

fn next_is_lower_case(text: Str, from: Size) -> Bool {
  char_at(text, skip_while(text, from, char => char.is_space())) is some(next)
    and unicode.is_lower(next)
}

fn ends_in_abbreviation(text: Str, end: Size, listed: Str) -> Bool {
  start = Size.of(end - listed.size) else return false
  for index, wanted in listed.bytes {
    typed = text[start + index]
    if typed != wanted and typed.lower_ascii() != wanted and not (wanted == ' ' and typed == '\n') {
      return false
    }
  }

  not is_inside_word(text, start)
}

// A digit doesn't count, so that "5p.m." ends in "p.m.".
fn is_inside_word(text: Str, at: Size) -> Bool {
  previous = char_before(text, at) else return false
  if previous is '\'' | '’' {
    return char_before(text, at - previous.utf8_size()) is some(owner) and is_word_char(owner)
  }

  is_word_char(previous) and not previous.is_digit()
}

spec fn is_before_digit(text: [u8], at: Int) -> Bool {
  0 <= at < text.size - 1 and '0' <= text[at + 1] <= '9'
}

spec fn is_plain_stop(text: [u8], at: Int) -> Bool {
  0 < at < text.size - 1
    and text[at - 1] != '.'
    and text[at] is '.' | '?' | '!'
    and text[at + 1] == ' '
}

// The text up to `end` ends in the abbreviation, perhaps in capitals or across a line break.
spec fn spells(text: [u8], end: Int, listed: [u8]) -> Bool {
  listed.size <= end <= text.size
    and every i in 0..listed.size { stands_for(text[end - listed.size + i], listed[i]) }
}

spec fn stands_for(typed: u8, listed: u8) -> Bool {
  typed == listed
    or ('a' <= listed <= 'z' and typed + 32 == listed)
    or (listed == ' ' and typed == '\n')
}

spec fn starts_word(text: [u8], at: Int) -> Bool {
  at == 0
    or (0 < at <= text.size and text[at - 1] is ' ' | '\n' | '\t' | '(' | '[' | '"' | '-' | '/')
}
