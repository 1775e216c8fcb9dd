// Finds the house style's phrases in a sentence.
import ./span { Span }
import ./style { Style }
import ./words { all_between, char_starting, chars }

// `length` counts the characters of the phrase's form, so extra spaces in the text don't add to it.
pub data Match { span: Span, length: Size }

// Returns every match of whole words, including those that overlap.
pub fn find_all(sentence: Str, word_spans: [Span], house: Style) -> List<Match> {
  proved require span.are_in_order(word_spans, sentence.size)

  claim every each in result { each.span.start < each.span.end <= sentence.size }

  // Each match starts at a word, and is a listed phrase.
  claim every each in result {
    (any word in word_spans { word.start == each.span.start })
      and any phrase in house.phrases() { is_phrase(each, phrase, sentence, word_spans) }
  }

  // A listed phrase is found wherever it's spelled out, from a word that's its first.
  claim every word in word_spans {
    every phrase in house.phrases() {
      if style.first_word(phrase) == words.fold(word.of(sentence))
          and whole_words_end(sentence, word_spans, word.start, phrase) is not none {
        any each in result {
          each.span.start == word.start and is_phrase(each, phrase, sentence, word_spans)
        }
      }
    }
  }

  var found = List<Match>()
  for index, word in word_spans {
    invariant every each in found {
      (any first in word_spans { first.start == each.span.start })
        and any phrase in house.phrases() { is_phrase(each, phrase, sentence, word_spans) }
    }

    invariant every earlier in word_spans[..index] {
      every phrase in house.phrases() {
        if style.first_word(phrase) == words.fold(earlier.of(sentence))
            and whole_words_end(sentence, word_spans, earlier.start, phrase) is not none {
          any each in found {
            each.span.start == earlier.start and is_phrase(each, phrase, sentence, word_spans)
          }
        }
      }
    }

    candidates = house.phrases_starting_with(words.fold(word.of(sentence)))
    found.append(candidates.filter_map(phrase => match_at(sentence, word_spans, index, phrase)))
  }

  found
}

// Returns none unless the phrase starts at the word with this index.
fn match_at(sentence: Str, word_spans: [Span], index: Size, phrase: Str) -> Match? {
  claim if span.are_in_order(word_spans, sentence.size) {
    match result {
      some(found) => found.span.start == word_spans[index].start
        and is_phrase(found, phrase, sentence, word_spans)
      none => whole_words_end(sentence, word_spans, word_spans[index].start, phrase) is none
    }
  }

  start = word_spans[index].start
  end = try match_end(sentence, start, phrase)
  next = word_spans[index..].first_where(later => later.end > end)
  if next is some(unfinished) and unfinished.start < end { return none }
  Match { span: Span { start, end }, length: phrase.char_count() }
}

fn match_end(text: Str, start: Size, phrase: Str) -> Size? {
  claim result == spelled_until(text, start, chars(phrase))

  var at = start
  for wanted in phrase.chars {
    invariant spelled_until(text, at, chars(_rest)) == spelled_until(text, start, chars(phrase))

    typed = try words.char_at(text, at)
    if wanted == ' ' and typed.is_space() {
      at = words.skip_while(text, at, char => char.is_space())
    } else if words.fold_char(typed) == wanted {
      at += typed.utf8_size()
    } else {
      return none
    }
  }

  at
}

pub spec fn is_phrase(found: Match, phrase: Str, sentence: Str, word_spans: [Span]) -> Bool {
  whole_words_end(sentence, word_spans, found.span.start, phrase) == found.span.end
    and found.length == chars(phrase).size
}

// Where the phrase ends, if it's spelled out from `start` and doesn't stop inside a word.
pub spec fn whole_words_end(sentence: Str, word_spans: [Span], start: Int, phrase: Str) -> Int? {
  end = try spelled_until(sentence, start, chars(phrase))
  if any word in word_spans { word.start < end < word.end } { none } else { end }
}

// Capitals don't matter, and a space in the phrase stands for any run of spaces or line breaks.
spec fn spelled_until(text: Str, at: Int, phrase: [Char]) -> Int? {
  decreases phrase.size
  claim if result is some(end) and phrase.size > 0 { at < end <= text.size }

  wanted = phrase.first() else return at
  typed = try char_starting(text, at)
  if wanted == ' ' and typed.is_space() {
    return spelled_until(text, spaces_end(text, at), phrase[1..])
  }

  if words.fold_char(typed) != wanted { return none }
  spelled_until(text, at + typed.utf8_size(), phrase[1..])
}

spec fn spaces_end(text: Str, at: Int) -> Int {
  require 0 <= at <= text.size
  decreases text.size - at
  claim at <= result <= text.size and all_between(text, at, result, char => char.is_space())
  claim result == text.size or (char_starting(text, result) is some(next) and not next.is_space())

  is_over = at == text.size or (char_starting(text, at) is some(char) and not char.is_space())
  if is_over { at } else { spaces_end(text, at + 1) }
}

// Where matches overlap, this keeps the longest, or the earliest in the list if they tie.
pub fn keep_longest(matches: [Match]) -> List<Match> {
  claim every kept in result { matches.has(kept) }

  // No words are marked twice.
  claim every i in 0..result.size {
    every j in 0..i { not result[i].span.overlaps(result[j].span) }
  }

  // A match only gives way to one that overlaps it and is at least as long.
  claim every each in matches { result.has(each) or is_beaten(each, result) }

  longest_first = matches.sorted_by(each => -each.length)
  var kept = List<Match>()
  for at, candidate in longest_first {
    invariant every winner in kept {
      every i in at..longest_first.size { winner.length >= longest_first[i].length }
    }

    invariant every i in 0..at {
      kept.has(longest_first[i]) or is_beaten(longest_first[i], kept)
    }

    if not kept.any(earlier => earlier.span.overlaps(candidate.span)) { kept.push(candidate) }
  }

  kept
}

spec fn is_beaten(loser: Match, kept: [Match]) -> Bool {
  any winner in kept {
    winner.length >= loser.length
      and winner.span.start < loser.span.end
      and loser.span.start < winner.span.end
  }
}
