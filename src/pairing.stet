// Works out which sentence became which when a whole stretch is replaced, as it is when the file
// has been edited in another program. Sentences that have the same words are called twins.
import diff
import ./divisions { Division, deepest_level }
import ./headings
import ./passages { Passage }
import ./rewording

// `pairs` maps an index in `before` to one in `after`.
type Pairing { before: [Passage], after: [Passage], pairs: Map<Size, Size> = Map() }

// Maps an index in `before` to one in `after`. Looking for a sentence that was reworded is slow, so
// it's only done for those that are `wanted`.
pub fn pair(before: [Passage], after: [Passage], wanted: fn(Size) -> Bool) -> Map<Size, Size> {
  var pairing = Pairing { before, after }
  counts = tally(before)
  copies = Copies.find(before, after, counts)

  // The strongest evidence comes first, and each stage pairs only what those above it have left.
  pairing.by_intact_section_or_block(counts, copies)
  if copies is some(found) {
    pairing.by_moved_paragraph(found)
    pairing.by_heading(found)
  }

  pairing.by_order()
  pairing.by_same_words()
  pairing.by_similar_words(wanted)
  pairing.pairs
}

// A section or a block that has kept all of its words takes its sentences along, wherever it goes.
// It needs a sentence that had no twin, to be known by. The largest go first.
fn Pairing.by_intact_section_or_block(edit self, counts: Map<Text, Int>, copies: Copies?) {
  sections = List.filled_by(deepest_level, above => Division.section(above + 1))
  for division in sections + [:block] {
    for intact in @intact(division) {
      if copies is some(found) and found.all_stay_behind(intact) { continue }
      if intact.any(each => counts.get(@before[each.from].key) == 1) { @join(intact) }
    }
  }
}

// A paragraph that moves whole holds on to a sentence that its old heading would otherwise take.
fn Pairing.by_moved_paragraph(edit self, copies: Copies) {
  for intact in @intact(:paragraph) {
    if copies.all_stay_behind(intact) { continue }
    if intact.any(each => copies.stays_behind(each)) { @join(intact) }
  }
}

// A sentence that has gained a copy is the one that's still under its heading. `Copies` has its own
// answer to that, but it's from before any twins had left with their sections or paragraphs.
fn Pairing.by_heading(edit self, copies: Copies) {
  for from, to in headings.pair(@before, @after, @pairs) {
    if copies.keys.has(@before[from].key) { @pairs[from] = to }
  }
}

// `partner` is the index afterwards of a sentence that's paired already, so it matches no other.
data Label { key: Text, partner: Size? }

// Pairs the sentences that are in the same order as before. Those that are paired already stay in
// the comparison, since they help to tell the twins around them apart.
fn Pairing.by_order(edit self) {
  taken = Set.of(@pairs.values())
  old_labels =
    List.filled_by(@before.size, at => Label { key: @before[at].key, partner: @pairs.get(at) })
  new_labels = List.filled_by(@after.size, at => Label {
    key: @after[at].key,
    partner: if taken.has(at) { at } else { none },
  })

  for step in diff.items(old_labels, new_labels) {
    if step is :same(from, to) { @pairs[from] = to }
  }
}

// Pairs the sentences that have moved by themselves, and kept their words.
fn Pairing.by_same_words(edit self) {
  taken = Set.of(@pairs.values())
  var arrivals = Map<Text, Deque<Size>>()
  for to, sentence in @after {
    if not taken.has(to) { arrivals.get_or_insert(sentence.key, Deque()).push_back(to) }
  }

  for from, sentence in @before {
    if @pairs.has(from) { continue }
    if edit arrivals.get(sentence.key) is some(places) and places.pop_front() is some(to) {
      @pairs[from] = to
    }
  }
}

fn Pairing.by_similar_words(edit self, wanted: fn(Size) -> Bool) {
  for from, to in rewording.pair(@before, @after, @pairs, wanted) { @pairs[from] = to }
}

// A sentence's index in `before`, and one in `after` that it may have become.
data Move { from: Size, to: Size }

fn Pairing.join(edit self, moves: [Move]) {
  for each in moves { @pairs[each.from] = each.to }
}

// Lists the sentences of each unpaired division whose words are in just one, before and after.
fn Pairing.intact(self, division: Division) -> List<List<Move>> {
  var found = List<List<Move>>()
  later = unpaired_divisions(@after, division, Set.of(@pairs.values()))
  for keys, starts in unpaired_divisions(@before, division, Set.of(@pairs.keys())) {
    if starts is [from] and later.get(keys) is some([to]) {
      found.push(List.filled_by(keys.size, offset => Move { from: from + offset, to: to + offset }))
    }
  }

  found
}

// Maps the sentences of a division to the index at which each with those sentences starts.
fn unpaired_divisions(
  sentences: [Passage],
  division: Division,
  paired: Set<Size>,
) -> Map<List<Text>, List<Size>> {
  var found = Map<List<Text>, List<Size>>(), start = 0
  for end in 1..=sentences.size {
    if end < sentences.size and not sentences[end].starts(division) { continue }
    if not paired.has(start) {
      found.get_or_insert(sentences[start..end].map(each => each.key), []).push(start)
    }

    start = end
  }

  found
}

// `keys` has the sentences that have gained a copy. `by_heading` is how all of the sentences would
// pair if only their headings counted, which shows whether a division was moved or copied.
type Copies { keys: Set<Text>, by_heading: Map<Size, Size> }

// Returns none if no sentence has gained a copy. `counts` tallies `before`.
fn Copies.find(before: [Passage], after: [Passage], counts: Map<Text, Int>) -> Copies? {
  var copied = tally(after)
  copied.retain((key, now) => counts.get(key) is some(count) and now > count)
  if copied.is_empty() { return none }
  Copies { keys: Set.of(copied.keys()), by_heading: headings.pair(before, after, known: Map()) }
}

// Says whether the sentence is still under its old heading, and not where the move would take it.
fn Copies.stays_behind(self, move: Move) -> Bool {
  @by_heading.get(move.from) is some(twin) and twin != move.to
}

// If so, the division was copied and not moved.
fn Copies.all_stay_behind(self, moves: [Move]) -> Bool { moves.all(each => @stays_behind(each)) }

fn tally(sentences: [Passage]) -> Map<Text, Int> {
  var counts = Map<Text, Int>()
  for each in sentences { counts.increment(each.key) }
  counts
}
