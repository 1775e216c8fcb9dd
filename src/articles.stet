// Chooses between "a" and "an".
import ./span { Span }
import ./words

pub type Article = a | an

// The exceptions that a house style lists, by how a word starts.
pub type Articles { by_start: Map<Text, Article> = Map() }

pub fn Articles.new() -> Articles { Articles {} }

// Returns false if the start is already listed.
pub fn Articles.add(edit self, start: Str, article: Article) -> Bool {
  folded = words.fold(start)
  if @by_start.has(folded) { return false }
  @by_start[folded] = article
  true
}

// It goes by the spelling of the phrase's first word.
pub fn Articles.before(self, phrase: Str) -> Article {
  spelled = words.fold(phrase[words.letter_from(phrase, 0)..])
  matching = @by_start.entry_list().filter(each => spelled.starts_with(each.key))
  if matching.max_by(each => each.key.size) is some(longest) { return longest.value }
  if spelled.get(0) is some('a' | 'e' | 'i' | 'o' | 'u') { :an } else { :a }
}

// Returns the article that's just before this offset, with only spacing between, if there is one.
pub fn find_before(sentence: Str, at: Size) -> Span? {
  end = words.skip_back_while(sentence, at, char => char.is_space())
  all = words.find(sentence)
  index = try all.find_where(word => word.end == end)
  place = all[index]

  // The "a" of "n/a" or "p/a" is part of an abbreviation, and a later "A" is a label: "Part A".
  if sentence[..place.start].ends_with("/") { return none }
  match place.of(sentence) {
    "A" if index == 0 => place
    "a" | "an" | "An" | "aN" | "AN" => place
    else => none
  }
}

// Returns what has to follow the first letter of the `typed` article, to make it this one.
pub fn Article.ending(self, typed: Str, is_before_capitals: Bool) -> Text {
  match (self, typed) {
    (:a, _) => ""
    (:an, "A") if is_before_capitals => "N"
    (:an, "a" | "A") => "n"
    (:an, _) => typed[1..]
  }
}
