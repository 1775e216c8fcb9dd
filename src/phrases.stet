// Finds the house style's phrases in a sentence.
import ./span { Span }
import ./style { Style }
import ./words

// `length` counts the listed phrase's characters, so extra spaces in the text don't add to it.
pub data Match { span: Span, length: Size }

// Returns every match of whole words, including those that overlap.
pub fn find_all(sentence: Str, word_spans: [Span], house: Style) -> List<Match> {
  var found = List<Match>()
  for index, word in word_spans {
    for phrase in house.phrases_starting_with(words.fold(word.of(sentence))) {
      end = match_end(sentence, word.start, phrase) else continue
      next = word_spans[index..].first_where(later => later.end > end)
      if next is some(unfinished) and unfinished.start < end { continue }
      found.push(Match { span: Span { start: word.start, end }, length: phrase.char_count() })
    }
  }

  found
}

fn match_end(text: Str, start: Size, phrase: Str) -> Size? {
  var at = start
  for wanted in phrase.chars {
    typed = try words.char_at(text, at)
    if wanted == ' ' and typed.is_space() {
      at = words.skip_while(text, at, char => char.is_space())
    } else if words.fold_char(typed) == wanted {
      at += typed.utf8_size()
    } else {
      return none
    }
  }

  at
}

// Where matches overlap, this keeps the longest, or the earliest in the list if they tie.
pub fn keep_longest(matches: [Match]) -> List<Match> {
  claim every kept in result { matches.has(kept) }

  // No words are marked twice.
  claim every i in 0..result.size {
    every j in 0..i { not result[i].span.overlaps(result[j].span) }
  }

  // A match only gives way to one that overlaps it and is at least as long.
  claim every each in matches { result.has(each) or is_beaten(each, result) }

  longest_first = matches.sorted_by(each => -each.length)
  var kept = List<Match>()
  for at, candidate in longest_first {
    invariant every winner in kept {
      every i in at..longest_first.size { winner.length >= longest_first[i].length }
    }

    invariant every i in 0..at {
      kept.has(longest_first[i]) or is_beaten(longest_first[i], kept)
    }

    if not kept.any(earlier => earlier.span.overlaps(candidate.span)) { kept.push(candidate) }
  }

  kept
}

spec fn is_beaten(loser: Match, kept: [Match]) -> Bool {
  any winner in kept {
    winner.length >= loser.length
      and winner.span.start < loser.span.end
      and loser.span.start < winner.span.end
  }
}
