// What counts as a word, and when two pieces of text have the same words.
import unicode
import ./span { Span }

// A text's characters, for claims.
pub spec fn chars(text: Str) -> [Char] { text.chars.remaining() }

// The character that starts at this byte, if one does.
pub spec fn char_starting(text: Str, at: Int) -> Char? {
  opaque

  claim (result is not none) == (0 <= at < text.size and text.is_boundary(at))
  claim if result is some(char) {
    if text[at] < 128 { Int(char) == text[at] } else { Int(char) >= 128 }
  }

  claim if result is some(char) { at + char.utf8_size() <= text.size }

  if 0 <= at < text.size and text.is_boundary(at) { chars(text[at..]).first() } else { none }
}

// Every character that starts in this range of bytes passes the test.
pub spec fn all_between(text: Str, from: Int, to: Int, passes: fn(Char) -> Bool) -> Bool {
  every at in from..to {
    if char_starting(text, at) is some(char) { passes(char) }
  }
}

pub fn char_at(text: Str, at: Size) -> Char? {
  claim text.is_boundary(at) and result == char_starting(text, at)
  claim (result is none) == (at == text.size)
  claim if result is some(char) {
    text.is_boundary(at + char.utf8_size())
      and every inside in at + 1..at + char.utf8_size() { char_starting(text, inside) is none }
  }

  var rest = text[at..]
  rest.next_char()
}

pub fn char_before(text: Str, at: Size) -> Char? {
  claim (result is none) == (at == 0)
  claim if result is some(char) {
    char.utf8_size() <= at
      and text.is_boundary(at - char.utf8_size())
      and chars(text[..at]) == chars(text[..at - char.utf8_size()]) + [char]
  }

  claim if result is some(char) {
    char_starting(text, at - char.utf8_size()) == char
      and every inside in at - char.utf8_size() + 1..at { char_starting(text, inside) is none }
  }

  var rest = text[..at]
  last = try rest.next_back()
  proof chars_split(text[..at], rest.size)
  prove chars(text[..at][rest.size..]) == [last]
  last
}

// Returns where the run of characters that starts at `from` and passes the test ends.
pub fn skip_while(text: Str, from: Size, passes: fn(Char) -> Bool) -> Size {
  claim from <= result and text.is_boundary(result) and all_between(text, from, result, passes)
  claim if char_starting(text, result) is some(next) { not passes(next) }

  var at = from
  while char_at(text, at) is some(char) and passes(char) { at += char.utf8_size() }

  at
}

// Returns where the run of characters that ends at `to` and passes the test starts.
pub fn skip_back_while(text: Str, to: Size, passes: fn(Char) -> Bool) -> Size {
  require text.is_boundary(to)
  claim result <= to and text.is_boundary(result) and all_between(text, result, to, passes)
  claim if char_before(text, result) is some(previous) { not passes(previous) }

  var at = to
  while char_before(text, at) is some(char) and passes(char) { at -= char.utf8_size() }

  at
}

pub fn is_word_char(char: Char) -> Bool {
  claim if Int(char) < 128 {
    result == ('a' <= char.lower_ascii() <= 'z' or char.is_digit())
  }

  claim if char.is_space() { not result }

  if Int(char) < 128 { return char is 'a'..='z' | 'A'..='Z' | '0'..='9' }
  unicode.is_letter(char)
    or unicode.is_digit(char)
    or unicode.category(char) is :nonspacing_mark | :spacing_mark
}

// Returns where the first letter or digit from this offset on starts, or else the text's end.
pub fn letter_from(text: Str, at: Size) -> Size {
  skip_while(text, at, char => not is_word_char(char))
}

// Returns where the last letter or digit before this offset starts. Its accents are part of it.
pub fn letter_before(text: Str, at: Size) -> Size? {
  end = skip_back_while(text, at, char => not is_word_char(char))
  if end == 0 { none } else { unicode.grapheme_start(text, end - 1) }
}

// Says whether a mark between two letters or digits leaves them in one word.
fn joins(before: Char, mark: Char, after: Char) -> Bool {
  match mark {
    '\'' | '’' | '-' | '.' | '@' | '&' | '_' => is_word_char(after)
    // Unicode's own hyphen, and the non-breaking and soft ones.
    '\u{2010}' | '\u{2011}' | '\u{ad}' => is_word_char(after)
    ',' | ':' | '/' => before.is_digit() and after.is_digit()
    else => false
  }
}

fn word_end(text: Str, start: Size) -> Size {
  claim start <= result and has_no_spaces(text, start, result) and not is_word_char_at(text, result)
  claim text.is_boundary(result)

  var end = skip_while(text, start, is_word_char)
  while char_before(text, end) is some(before)
      and char_at(text, end) is some(mark)
      and char_at(text, end + mark.utf8_size()) is some(after)
      and joins(before, mark, after) {
    invariant start <= end and has_no_spaces(text, start, end) and not is_word_char_at(text, end)

    end = skip_while(text, end + mark.utf8_size(), is_word_char)
  }

  is_web_address = text[end..].starts_with("://")
    or text[start..end].starts_with("www.")
    or (text[end..].starts_with("/") and is_host(text[start..end]))
  if not is_web_address { return end }

  // A footnote after its stop isn't part of it.
  address = text[end..address_end(text, end)]
  if address.find_bytes(".[") is some(stop)
      and footnote_size(address.bytes[stop + 1..]) is not none {
    return end + stop
  }

  end + address.size
}

// As "gov.uk" is, and "2.50" and "a.m" aren't.
fn is_host(word: Str) -> Bool {
  (_, some(last)) = word.cut_last('.') else return false
  last.size >= 2 and last.bytes.all(byte => byte.is_letter())
}

fn address_end(text: Str, from: Size) -> Size {
  skip_while(text, from, char => not char.is_space() and char != ')')
}

pub fn is_closer(char: Char) -> Bool { char is '"' | '\'' | '”' | '’' | ')' | ']' | '*' | '_' }

const digits = ascii_set("0123456789")
const max_footnote_digits = 3

// Returns none unless the text starts with a footnote's mark, such as [1] or [^1].
pub fn footnote_size(text: [u8]) -> Size? {
  claim every size: Int { (result == size) == is_footnote(text, 0, size) }

  if not text.starts_with("[") { return none }
  first = if text.starts_with("[^") { 2 } else { 1 }
  end = text.skip(first, digits)
  if 1 <= end - first <= max_footnote_digits and text.get(end) == ']' { end + 1 } else { none }
}

pub spec fn is_footnote(text: [u8], start: Int, end: Int) -> Bool {
  if not (0 <= start and start + 3 <= end <= text.size) { return false }
  first = if text[start + 1] == '^' { start + 2 } else { start + 1 }
  text[start] == '['
    and text[end - 1] == ']'
    and 1 <= end - 1 - first <= 3
    and every at in first..end - 1 { '0' <= text[at] <= '9' }
}

// "GOV.UK", "don't", "1,250.50" and a web address are each one word. The target of a Markdown link
// isn't shown to readers, so it has none, and nor has a footnote's mark after a stop.
pub fn find(text: Str) -> List<Span> {
  claim span.are_in_order(result, text.size)

  // A word starts with a letter or a digit, has no spaces, and doesn't stop short of another
  // letter.
  claim every word in result {
    is_word_char_at(text, word.start)
      and has_no_spaces(text, word.start, word.end)
      and not is_word_char_at(text, word.end)
  }

  // No letter or digit is left out, except in a link's target or such a mark.
  claim every at in 0..text.size { is_accounted_for(text, at, result) }

  var found = List<Span>(), at = 0, is_after_stop = false
  while char_at(text, at) is some(char) {
    invariant 0 <= at <= text.size and span.are_in_order(found, at)
    invariant every word in found {
      is_word_char_at(text, word.start)
        and has_no_spaces(text, word.start, word.end)
        and not is_word_char_at(text, word.end)
    }

    invariant every done in 0..at { is_accounted_for(text, done, found) }
    invariant if is_after_stop { follows_stop(text, at) }

    if is_word_char(char) {
      // A web address may have punctuation after it.
      end = skip_back_while(text, word_end(text, at), last => not is_word_char(last))
      found.push(Span { start: at, end })
      (at, is_after_stop) = (end, false)
    } else if text[at..].starts_with("](") {
      at = address_end(text, at)
    } else if is_after_stop and footnote_size(text.bytes[at..]) is some(size) {
      // Its last bracket may come before a link's target.
      prove is_footnote(text.bytes, at, at + size)
      at += size - 1
    } else {
      is_after_stop = char is '.' | '?' | '!' or (is_after_stop and is_closer(char))
      at += char.utf8_size()
    }
  }

  found
}

pub spec fn is_word_char_at(text: Str, at: Int) -> Bool {
  char_starting(text, at) is some(char) and is_word_char(char)
}

pub spec fn has_no_spaces(text: Str, from: Int, to: Int) -> Bool {
  all_between(text, from, to, char => not char.is_space())
}

spec fn is_accounted_for(text: Str, at: Int, found: [Span]) -> Bool {
  not is_word_char_at(text, at)
    or (any word in found { word.start <= at < word.end })
    or (any start in 0..at {
      follows_stop(text, start)
        and any end in at + 1..=text.size { is_footnote(text.bytes, start, end) }
    })
    or any link in 0..at {
      appears_at(text.bytes, "](", link)
        and all_between(text, link, at, char => not char.is_space() and char != ')')
    }
}

spec fn follows_stop(text: Str, at: Int) -> Bool {
  any stop in 0..min(at, text.size) {
    text[stop] is '.' | '?' | '!' and has_no_spaces(text, stop, at)
  }
}

pub fn fold_char(char: Char) -> Char {
  claim if Int(char) < 128 { result == char.lower_ascii() }
  claim (result == ' ') == (char == ' ') by { only_a_space_lowers_to_one(char) }

  match char {
    '’' => '\''
    '\u{2010}' | '\u{2011}' => '-'
    else => unicode.lower_char(char)
  }
}

// Returns the text in lower case, with a keyboard's apostrophes and hyphens.
pub fn fold(text: Str) -> Text {
  claim chars(result) == chars(text).map(fold_char)

  var folded = ""
  for char in text.chars {
    invariant chars(folded) + chars(_rest).map(fold_char) == chars(text).map(fold_char)

    folded.push_char(fold_char(char))
  }

  folded
}

// Returns the text with one space in place of each run of spaces or line breaks.
pub fn on_one_line(text: Str) -> Text { unicode.words(text).join(" ") }

// Two texts have the same key if they differ only in capitals, spacing and punctuation.
pub fn key(text: Str) -> Text { folded_words(text).join(" ") }

// Says whether the text's key starts with `wanted`, and reads no more of the text than that takes.
pub fn spells(text: Str, wanted: Str) -> Bool {
  var spelled = ""
  for part in text.words() {
    if spelled.size >= wanted.size { break }
    for word in folded_words(part) { spelled.add("{word} ") }
  }

  spelled.starts_with(wanted)
}

pub fn folded_words(text: Str) -> List<Text> {
  claim result.size == find(text).size
  claim every index, word in find(text) {
    chars(result[index]) == chars(word.of(text)).map(fold_char)
  }

  claim every word in result { word.size > 0 and not word.bytes.has(' ') }

  var folded = List<Text>()
  spans = find(text)
  for done, word in spans {
    invariant folded.size == done
    invariant every i in 0..done { chars(folded[i]) == chars(spans[i].of(text)).map(fold_char) }
    invariant every each in folded { each.size > 0 and not each.bytes.has(' ') }

    next = fold(word.of(text))
    prove every i in 0..word.end - word.start {
      char_starting(text, word.start + i) != ' ' and word.of(text)[i] != ' '
    }

    proof space_is_one_byte(word.of(text))
    proof space_is_one_byte(next)
    folded.push(next)
  }

  folded
}

// Two texts have the same key just when they have the same words in the same order.
pub proof fn key_tells_words_apart(one: Str, other: Str) {
  claim if key(one) returns first and key(other) returns second {
    (first == second) == (folded_words(one) == folded_words(other))
  } by {
    joins_differ(folded_words(one), folded_words(other))
  }
}

// One capital by itself may only be the start of a sentence, so it takes two letters.
pub fn is_in_capitals(text: Str) -> Bool {
  letters = text.char_list().filter(char => unicode.is_letter(char))
  letters.size >= 2 and letters.all(letter => unicode.is_upper(letter))
}

// Returns `replacement` all in capitals if `original` is, or else with its first capital.
pub fn with_capitals_of(original: Str, replacement: Str) -> Text {
  if is_in_capitals(original) { return unicode.upper(replacement) }
  var rest = replacement
  first = rest.next_char() else return ""
  starts_with_capital = char_at(original, 0) is some(char) and unicode.is_upper(char)
  "{if starts_with_capital { unicode.title_char(first) } else { first }}{rest}"
}

proof fn chars_split(text: Str, at: Size) {
  require text.is_boundary(at)
  claim chars(text) == chars(text[..at]) + chars(text[at..])

  utf8_chars_cut(text.bytes, at)
  chars_are_code_points(text)
}

proof fn chars_are_code_points(text: Str) {
  claim chars(text).map(char => Int(u32(char))) == utf8_chars(text)
}

proof fn only_a_space_lowers_to_one(char: Char) {
  claim char == ' ' or unicode.lower_char(char) != ' '
}

proof fn space_is_one_byte(text: Str) {
  decreases text.size
  claim text.bytes.has(' ') == chars(text).has(' ')

  if text.size > 0 { space_is_one_byte(text[utf8_width(text[0])..]) }
}

proof fn joins_differ(one: [Text], other: [Text]) {
  require every word in one { word.size > 0 and not word.has(' ') }
  require every word in other { word.size > 0 and not word.has(' ') }
  claim if one.join(" ") == other.join(" ") { one == other }
}
