// Works out which sentence became which when a whole stretch is replaced, as it is when the file
// has been edited in another program.
import diff
import ./passages { Passage }

// Maps an index in `before` to one in `after`. Looking for a sentence that was reworded is slow, so
// it's only done for those that are `wanted`.
pub fn pair(before: [Passage], after: [Passage], wanted: fn(Size) -> Bool) -> Map<Size, Size> {
  var pairs = Map<Size, Size>(), gone = List<Size>(), arrivals = Map<Text, Deque<Size>>()
  for step in diff.items(before.map(each => each.key), after.map(each => each.key)) {
    match step {
      :same(from, to) => pairs[from] = to
      :removed(from) => gone.push(from)
      :added(to) => arrivals.get_or_insert(after[to].key, Deque()).push_back(to)
    }
  }

  // These sentences moved, and kept their words.
  for from in gone {
    if edit arrivals.get(before[from].key) is some(places) and places.pop_front() is some(to) {
      pairs[from] = to
    }
  }

  // Two sentences are one that was reworded only if each is the other's closest.
  earlier = unpaired(before, Set.of(pairs.keys()))
  later = unpaired(after, Set.of(pairs.values()))
  for source in earlier {
    if wanted(source.index)
        and closest(source, later) is some(target)
        and closest(target, earlier)?.index == source.index {
      pairs[source.index] = target.index
    }
  }

  pairs
}

type Candidate { index: Size, words: Set<Str> }

fn unpaired(sentences: [Passage], paired: Set<Size>) -> List<Candidate> {
  var left = List<Candidate>()
  for index, sentence in sentences {
    if not paired.has(index) {
      left.push(Candidate { index, words: Set.of(sentence.words()) })
    }
  }

  left
}

// Returns the candidate that shares most words with the sentence. They have to be more than half of
// each one's, and a tie gives none, since it's better to show a warning again than to hide one.
fn closest(sentence: Candidate, candidates: [Candidate]) -> read Candidate? {
  var best: Size? = none, most = 0
  for position, other in candidates {
    shared = sentence.words.count(word => other.words.has(word))
    if shared * 2 <= max(sentence.words.size, other.words.size) or shared < most { continue }
    best = if shared == most { none } else { position }
    most = shared
  }

  candidates[try best]
}

// Returns where a word of a sentence is after rewording, or none if it was taken out.
pub fn word_after(word: Size, before: Passage, after: Passage) -> Size? {
  for step in diff.items(before.words(), after.words()) {
    if step is :same(from, to) and from == word { return to }
  }

  none
}
