// Chooses between "a" and "an".
import ./words

pub type Article = a | an

// The exceptions that a house style lists, by how a word starts.
pub type Articles { by_start: Map<Text, Article> = Map() }

pub fn Articles.new() -> Articles { Articles {} }

// Returns false if the start is already listed.
pub fn Articles.add(edit self, start: Str, article: Article) -> Bool {
  folded = words.fold(start)
  if @by_start.has(folded) { return false }
  @by_start[folded] = article
  true
}

// It goes by the spelling of the phrase's first word.
pub fn Articles.before(self, phrase: Str) -> Article {
  spelled = words.fold(phrase[words.letter_from(phrase, 0)..])
  matching = @by_start.entry_list().filter(each => spelled.starts_with(each.key))
  if matching.max_by(each => each.key.size) is some(longest) { return longest.value }
  if spelled.get(0) is some('a' | 'e' | 'i' | 'o' | 'u') { :an } else { :a }
}
