// Works out which sentence became which when a whole stretch is replaced, as it is when the file
// has been edited in another program.
import diff
import ./divisions { Division, deepest_level }
import ./headings
import ./passages { Passage }

// `partner` is the index afterwards of a sentence that's paired already, so it matches no other.
data Label { key: Text, partner: Size? }

// Maps an index in `before` to one in `after`. Looking for a sentence that was reworded is slow, so
// it's only done for those that are `wanted`.
pub fn pair(before: [Passage], after: [Passage], wanted: fn(Size) -> Bool) -> Map<Size, Size> {
  var pairs = pair_by_surroundings(before, after)

  // Those stay in the comparison, since they help to tell the twins around them apart.
  taken = Set.of(pairs.values())
  old_labels =
    List.filled_by(before.size, at => Label { key: before[at].key, partner: pairs.get(at) })
  new_labels = List.filled_by(after.size, at => Label {
    key: after[at].key,
    partner: if taken.has(at) { at } else { none },
  })

  var gone = List<Size>(), arrivals = Map<Label, Deque<Size>>()
  for step in diff.items(old_labels, new_labels) {
    match step {
      :same(from, to) => pairs[from] = to
      :removed(from) => gone.push(from)
      :added(to) => arrivals.get_or_insert(new_labels[to], Deque()).push_back(to)
    }
  }

  // These sentences moved, and kept their words.
  for from in gone {
    if edit arrivals.get(old_labels[from]) is some(places) and places.pop_front() is some(to) {
      pairs[from] = to
    }
  }

  // Two sentences are one that was reworded only if each is the other's closest.
  earlier = unpaired(before, Set.of(pairs.keys()))
  later = unpaired(after, Set.of(pairs.values()))
  for source in earlier {
    if wanted(source.index)
        and closest(source, later) is some(target)
        and closest(target, earlier)?.index == source.index {
      pairs[source.index] = target.index
    }
  }

  pairs
}

// A sentence goes with a division that's intact, or else, if it has gained a copy, with its
// heading.
fn pair_by_surroundings(before: [Passage], after: [Passage]) -> Map<Size, Size> {
  counts = tally(before)
  var copied = tally(after)
  copied.retain((key, now) => counts.get(key) is some(count) and now > count)
  if copied.is_empty() {
    return pair_intact_divisions(before, after, counts, stayed: Map())
  }

  var pairs =
    pair_intact_divisions(before, after, counts, stayed: headings.pair(before, after, Map()))
  for from, to in headings.pair(before, after, pairs) {
    if copied.has(before[from].key) { pairs[from] = to }
  }

  pairs
}

fn tally(sentences: [Passage]) -> Map<Text, Int> {
  var counts = Map<Text, Int>()
  for each in sentences { counts.increment(each.key) }
  counts
}

// Pairs the sentences of each division that has kept all of its words, wherever it has moved. The
// largest go first. `counts` tallies `before`, and `stayed` pairs by the headings alone, if any
// sentence has gained a copy.
fn pair_intact_divisions(
  before: [Passage],
  after: [Passage],
  counts: Map<Text, Int>,
  stayed: Map<Size, Size>,
) -> Map<Size, Size> {
  var pairs = Map<Size, Size>()
  sections = List.filled_by(deepest_level, above => Division.section(above + 1))
  for division in sections + [:block, :paragraph] {
    later = unpaired_divisions(after, division, Set.of(pairs.values()))
    for keys, starts in unpaired_divisions(before, division, Set.of(pairs.keys())) {
      [from] = starts else continue
      some([to]) = later.get(keys) else continue
      var left_behind = 0
      for offset in 0..keys.size {
        if stayed.get(from + offset) is some(twin) and twin != to + offset { left_behind += 1 }
      }

      // If all of its sentences are still under their heading, it was copied and not moved.
      if left_behind == keys.size { continue }

      // A section or a block needs a sentence that had no twin, to be known by. Any paragraph holds
      // on to a sentence that its old heading would otherwise take.
      is_known = if division is not :paragraph {
        keys.any(key => counts.get(key) == 1)
      } else {
        left_behind > 0
      }

      if is_known {
        for offset in 0..keys.size { pairs[from + offset] = to + offset }
      }
    }
  }

  pairs
}

// Maps the sentences of a division to the index at which each division with those sentences starts.
fn unpaired_divisions(
  sentences: [Passage],
  division: Division,
  paired: Set<Size>,
) -> Map<List<Text>, List<Size>> {
  var found = Map<List<Text>, List<Size>>(), start = 0
  for end in 1..=sentences.size {
    if end < sentences.size and not sentences[end].starts(division) { continue }
    if not paired.has(start) {
      found.get_or_insert(sentences[start..end].map(each => each.key), []).push(start)
    }

    start = end
  }

  found
}

type Candidate { index: Size, words: Set<Str> }

fn unpaired(sentences: [Passage], paired: Set<Size>) -> List<Candidate> {
  var left = List<Candidate>()
  for index, sentence in sentences {
    if not paired.has(index) {
      left.push(Candidate { index, words: Set.of(sentence.words()) })
    }
  }

  left
}

// Returns the candidate that shares most words with the sentence. They have to be more than half of
// each one's, and a tie gives none, since it's better to show a warning again than to hide one.
fn closest(sentence: Candidate, candidates: [Candidate]) -> read Candidate? {
  var best: Size? = none, most = 0
  for position, other in candidates {
    shared = sentence.words.count(word => other.words.has(word))
    if shared * 2 <= max(sentence.words.size, other.words.size) or shared < most { continue }
    best = if shared == most { none } else { position }
    most = shared
  }

  candidates[try best]
}

// Guesses from the words' order where one is after rewording. Returns none if it was taken out,
// and sometimes if it only moved.
pub fn word_after(word: Size, before: Passage, after: Passage) -> Size? {
  for step in diff.items(before.words(), after.words()) {
    if step is :same(from, to) and from == word { return to }
  }

  none
}
