// Guesses what a quotation mark is doing, from the text on each side of it.
import unicode
import ./words { char_at, char_before, is_word_char }

// A mark that `opens_symbol` starts '*' or '.pdf', which has that size. One that `may_close` could
// also be a plural's apostrophe, or stand for feet or inches.
pub type Role = opens | opens_symbol(size: Size) | closes | may_close | not_a_mark

// `is_inside` says whether a quotation is sure to be open before the mark.
pub fn role(mark: Char, before: Str, after: Str, is_inside: Bool) -> Role {
  is_single = mark is '\'' | '‘' | '’'
  is_straight = mark is '"' | '\''
  if mark is '“' | '‘' or (is_straight and can_open(before, after, is_inside)) {
    return if is_single and starts_with_decade(after) { :not_a_mark } else { :opens }
  }

  if is_straight and symbol_size(mark, before, after) is some(size) { return :opens_symbol(size) }
  if mark == '”' { return :closes }

  // A mark with a letter after it is an apostrophe.
  if is_word_char(char_at(after, 0) else ' ') { return :not_a_mark }

  previous = char_before(before, before.size) else ' '
  if previous.is_digit() or (is_single and ends_in_plural(before)) { :may_close } else { :closes }
}

const emphasis_marks = ascii_set("*_")

// As "parents", "parent(s)" and "**parents**" do.
fn ends_in_plural(text: Str) -> Bool {
  text.trim_end_chars(emphasis_marks).bytes is [.., 's' | 'S'] | [.., '(', 's' | 'S', ')']
}

// For a mark that starts '*' or '.pdf', returns the size of what's between it and the next.
fn symbol_size(mark: Char, before: Str, after: Str) -> Size? {
  previous = char_before(before, before.size) else ' '
  if not previous.is_space() and previous != '(' { return none }
  size = words.skip_while(after, 0, char => char != mark and not char.is_space())
  if size > 0 and char_at(after, size) == mark { size } else { none }
}

// Marks that touch this one, as in **"it's 'yes'"**, don't show which way it faces.
const neutral_marks = ascii_set("\"'*_")

// A straight mark opens a quotation if it has a gap before it and text after it, or else comes
// between a comma and a letter.
fn can_open(before: Str, after: Str, is_inside: Bool) -> Bool {
  (earlier, later) = (before.trim_end_chars(neutral_marks), after.trim_start_chars(neutral_marks))
  previous = char_before(earlier, earlier.size) else ' '
  next = char_at(later, 0) else ' '

  // The second mark in *"Go,"*he is closing, though it too has a comma and a letter around it.
  if previous == ',' {
    return unicode.is_letter(next) and (later.size == after.size or not is_inside)
  }

  has_gap = previous.is_space() or previous is '(' | '[' | '-' | '—' | '–' | '/' | ':' | '“' | '‘'
  has_gap and match next {
    '.' => later.starts_with("...")
    ',' | ';' | ':' | '!' | '?' | ')' | ']' | '”' | '’' => false
    '—' | '–' => not is_inside
    else => not next.is_space()
  }
}

// As in "the '90s".
fn starts_with_decade(text: Str) -> Bool { text.bytes is ['0'..='9', '0', 's', ..] }
