// Recognises a sentence, and the words in it, after it has been reworded.
import diff
import ./passages { Passage }

// Maps an index in `before` to one in `after`, for each sentence that's `wanted` and isn't in
// `known`. Two sentences are one that was reworded only if each is the other's closest.
pub fn pair(
  before: [Passage],
  after: [Passage],
  known: Map<Size, Size>,
  wanted: fn(Size) -> Bool,
) -> Map<Size, Size> {
  var pairs = Map<Size, Size>()
  earlier = unpaired(before, Set.of(known.keys()))
  later = unpaired(after, Set.of(known.values()))
  for source in earlier {
    if wanted(source.index)
        and closest(source, later) is some(target)
        and closest(target, earlier)?.index == source.index {
      pairs[source.index] = target.index
    }
  }

  pairs
}

type Candidate { index: Size, words: Set<Str> }

fn unpaired(sentences: [Passage], paired: Set<Size>) -> List<Candidate> {
  var left = List<Candidate>()
  for index, sentence in sentences {
    if not paired.has(index) {
      left.push(Candidate { index, words: Set.of(sentence.words()) })
    }
  }

  left
}

// Returns the candidate that shares most words with the sentence. They have to be more than half of
// each one's, and a tie gives none, since it's better to show a warning again than to hide one.
fn closest(sentence: Candidate, candidates: [Candidate]) -> read Candidate? {
  var best: Size? = none, most = 0
  for position, other in candidates {
    shared = sentence.words.count(word => other.words.has(word))
    if shared * 2 <= max(sentence.words.size, other.words.size) or shared < most { continue }
    best = if shared == most { none } else { position }
    most = shared
  }

  candidates[try best]
}

// Guesses from the words' order where one is after rewording. Returns none if it was taken out,
// and sometimes if it only moved.
pub fn word_after(word: Size, before: Passage, after: Passage) -> Size? {
  for step in diff.items(before.words(), after.words()) {
    if step is :same(from, to) and from == word { return to }
  }

  none
}
