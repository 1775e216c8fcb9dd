// Chooses between "a" and "an".
import ./change { Change }
import ./span { Span }
import ./words

pub type Article = a | an

// The exceptions that a house style lists, by how a word starts.
pub type Articles { by_start: Map<Text, Article> = Map() }

pub fn Articles.new() -> Articles { Articles {} }

// Returns false if the start is already listed.
pub fn Articles.add(edit self, start: Str, article: Article) -> Bool {
  folded = words.fold(start)
  if @by_start.has(folded) { return false }
  @by_start[folded] = article
  true
}

// It goes by the spelling of the phrase's first word.
pub fn Articles.before(self, phrase: Str) -> Article {
  spelled = words.fold(phrase[words.letter_from(phrase, 0)..])
  matching = @by_start.entry_list().filter(each => spelled.starts_with(each.key))
  if matching.max_by(each => each.key.size) is some(longest) { return longest.value }
  if spelled.get(0) is some('a' | 'e' | 'i' | 'o' | 'u') { :an } else { :a }
}

// Returns the article that's just before this offset, with only spacing between, if its sentence
// has one there.
pub fn find_before(text: Str, sentence: Span, at: Size) -> Span? {
  claim if result is some(place) {
    place.end <= at <= text.size
      and is_article(text.bytes, place.start, place.end)
      and words.all_between(text, place.end, at, char => char.is_space())
  }

  end = words.skip_back_while(text, at, char => char.is_space())
  all = words.find(sentence.of(text)).map(word => word.shifted(sentence.start))
  index = try all.find_where(word => word.end == end)
  place = all[index]

  // The "a" of "n/a" or "p/a" is part of an abbreviation, and a later "A" is a label: "Part A".
  if text[..place.start].ends_with("/") { return none }
  match place.of(text) {
    "A" if index == 0 => place
    "a" | "an" | "An" | "aN" | "AN" => place
    else => none
  }
}

// Returns what has to follow the first letter of the `typed` article, to make it this one.
pub fn Article.ending(self, typed: Str, is_before_capitals: Bool) -> Text {
  match (self, typed) {
    (:a, _) => ""
    (:an, "A") if is_before_capitals => "N"
    (:an, "a" | "A") => "n"
    (:an, _) => typed[1..]
  }
}

// The change leaves "a" or "an" in place of one of those, which only spacing parts from `at`.
pub spec fn changes_just_the_n(change: Change, text: Str, at: Int) -> Bool {
  is_article(text.bytes, change.removed.start - 1, change.removed.end)
    and is_ending(change.inserted.bytes)
    and change.removed.end <= at <= text.size
    and words.all_between(text, change.removed.end, at, char => char.is_space())
}

spec fn is_article(text: [u8], start: Int, end: Int) -> Bool {
  0 <= start < end <= text.size and text[start] is 'a' | 'A' and is_ending(text[start + 1..end])
}

spec fn is_ending(text: [u8]) -> Bool { text is [] | ['n' | 'N'] }
