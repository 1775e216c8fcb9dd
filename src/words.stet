// What counts as a word, and when two pieces of text have the same words.
import unicode
import ./span { Span }

// A text's characters, for claims.
pub spec fn chars(text: Str) -> [Char] { text.chars.remaining() }

// The character that starts at this byte, if one does.
pub spec fn char_starting(text: Str, at: Int) -> Char? {
  opaque

  claim (result is not none) == (0 <= at < text.size and text.is_boundary(at))
  claim if result is some(char) {
    if text[at] < 128 { Int(char) == text[at] } else { Int(char) >= 128 }
  }

  if 0 <= at < text.size and text.is_boundary(at) { chars(text[at..]).first() } else { none }
}

// Every character that starts in this range of bytes passes the test.
pub spec fn all_between(text: Str, from: Int, to: Int, passes: fn(Char) -> Bool) -> Bool {
  every at in from..to {
    if char_starting(text, at) is some(char) { passes(char) }
  }
}

pub fn char_at(text: Str, at: Size) -> Char? {
  claim text.is_boundary(at) and result == char_starting(text, at)
  claim (result is none) == (at == text.size)
  claim if result is some(char) {
    text.is_boundary(at + char.utf8_size())
      and every inside in at + 1..at + char.utf8_size() { char_starting(text, inside) is none }
  }

  var rest = text[at..]
  rest.next_char()
}

pub fn char_before(text: Str, at: Size) -> Char? {
  claim (result is none) == (at == 0)
  claim if result is some(char) {
    char.utf8_size() <= at
      and text.is_boundary(at - char.utf8_size())
      and chars(text[..at]) == chars(text[..at - char.utf8_size()]) + [char]
  }

  claim if result is some(char) {
    char_starting(text, at - char.utf8_size()) == char
      and every inside in at - char.utf8_size() + 1..at { char_starting(text, inside) is none }
  }

  var rest = text[..at]
  last = try rest.next_back()
  proof chars_split(text[..at], rest.size)
  prove chars(text[..at][rest.size..]) == [last]
  last
}

// Returns where the run of characters that starts at `from` and passes the test ends.
pub fn skip_while(text: Str, from: Size, passes: fn(Char) -> Bool) -> Size {
  claim from <= result and text.is_boundary(result) and all_between(text, from, result, passes)
  claim if char_starting(text, result) is some(next) { not passes(next) }

  var at = from
  while char_at(text, at) is some(char) and passes(char) {
    invariant from <= at and all_between(text, from, at, passes)

    at += char.utf8_size()
  }

  at
}

// Returns where the spaces at the end of the text start.
pub fn trimmed_end(text: Str) -> Size {
  claim text.is_boundary(result) and all_between(text, result, text.size, char => char.is_space())

  var end = text.size
  while char_before(text, end) is some(char) and char.is_space() {
    invariant text.is_boundary(end) and all_between(text, end, text.size, each => each.is_space())

    end -= char.utf8_size()
  }

  end
}

pub fn is_word_char(char: Char) -> Bool {
  claim if Int(char) < 128 {
    result == ('a' <= char.lower_ascii() <= 'z' or char.is_digit())
  }

  claim if char.is_space() { not result }

  if Int(char) < 128 { return char is 'a'..='z' | 'A'..='Z' | '0'..='9' }
  unicode.is_letter(char) or unicode.is_digit(char) or unicode.category(char) is :nonspacing_mark
}

// Says whether a mark between two letters or digits leaves them in one word.
fn joins(before: Char, mark: Char, after: Char) -> Bool {
  match mark {
    '\'' | '’' | '-' | '.' | '@' | '&' | '_' => is_word_char(after)
    ',' | ':' | '/' => before.is_digit() and after.is_digit()
    else => false
  }
}

fn word_end(text: Str, start: Size) -> Size {
  var end = skip_while(text, start, is_word_char)
  while char_before(text, end) is some(before)
      and char_at(text, end) is some(mark)
      and char_at(text, end + mark.utf8_size()) is some(after)
      and joins(before, mark, after) {
    end = skip_while(text, end + mark.utf8_size(), is_word_char)
  }

  is_web_address = text[end..].starts_with("://") or text[start..end].starts_with("www.")
  if is_web_address { address_end(text, end) } else { end }
}

fn address_end(text: Str, from: Size) -> Size {
  skip_while(text, from, char => not char.is_space() and char != ')')
}

// "GOV.UK", "don't", "1,250.50" and a web address are each one word. The target of a Markdown link
// isn't shown to readers, so it has none.
pub fn find(text: Str) -> List<Span> {
  var found = List<Span>(), at = 0
  while char_at(text, at) is some(char) {
    if is_word_char(char) {
      end = word_end(text, at)
      (word, _) = unicode.split_suffix_where(text[at..end], last => not is_word_char(last))
      found.push(Span { start: at, end: at + word.size })
      at = end
    } else if text[at..].starts_with("](") {
      at = address_end(text, at)
    } else {
      at += char.utf8_size()
    }
  }

  found
}

pub fn fold_char(char: Char) -> Char {
  if char == '’' { '\'' } else { unicode.lower_char(char) }
}

// Returns the text in lower case, with straight apostrophes.
pub fn fold(text: Str) -> Text {
  var folded = ""
  for char in text.chars { folded.push_char(fold_char(char)) }
  folded
}

// Returns the text with one space in place of each run of spaces or line breaks.
pub fn on_one_line(text: Str) -> Text { unicode.words(text).join(" ") }

// Two texts have the same key if they differ only in capitals, spacing and punctuation.
pub fn key(text: Str) -> Text { find(text).map(word => fold(word.of(text))).join(" ") }

// Returns `replacement` with a first capital if `original` has one. Phrases such as "FAQ" are often
// all capitals, so the rest aren't copied.
pub fn with_capitals_of(original: Str, replacement: Str) -> Text {
  var rest = replacement
  first = rest.next_char() else return ""
  starts_with_capital = char_at(original, 0) is some(char) and unicode.is_upper(char)
  "{if starts_with_capital { unicode.title_char(first) } else { first }}{rest}"
}

proof fn chars_split(text: Str, at: Size) {
  require text.is_boundary(at)
  claim chars(text) == chars(text[..at]) + chars(text[at..])

  utf8_chars_cut(text.bytes, at)
  chars_are_code_points(text)
  chars_are_code_points(text[..at])
  chars_are_code_points(text[at..])
}

proof fn chars_are_code_points(text: Str) {
  claim chars(text).map(char => Int(u32(char))) == utf8_chars(text)
}
