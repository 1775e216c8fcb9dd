// Tells identical sentences apart by the headings that they're under.
import ./divisions { Level, deepest_level }
import ./passages { Passage }

// The headings that a sentence is under, with the nearest last. Those with the same words have the
// same number, whatever their level.
type Trail = List<Size>

// Maps an index in `before` to one in `after`, for each sentence that's still under its heading and
// isn't in `known`. Twins there go by their order, unless their number has changed.
pub fn pair(before: [Passage], after: [Passage], known: Map<Size, Size>) -> Map<Size, Size> {
  var numbers = Map<List<Text>, Size>(), pairs = Map<Size, Size>()
  var earlier = trails(before, Set.of(known.keys()), edit numbers)
  var later = trails(after, Set.of(known.values()), edit numbers)

  // The closest matches go first, since subheadings may have been added, or higher ones changed.
  for added in 0..deepest_level {
    for compared in reverse 1..=deepest_level {
      candidates = grouped(after, later, added, compared)
      if candidates.is_empty() { return pairs }
      for place, twins in grouped(before, earlier, 0, compared) {
        found = candidates.get(place) else continue
        for from in twins { _ = earlier.swap_remove(from) }
        for to in found { _ = later.swap_remove(to) }
        if found.size == twins.size {
          for index, from in twins { pairs[from] = found[index] }
        }
      }
    }
  }

  pairs
}

// Maps the index of each sentence that isn't paired to its trail.
fn trails(
  sentences: [Passage],
  paired: Set<Size>,
  edit numbers: Map<List<Text>, Size>,
) -> Map<Size, Trail> {
  var found = Map<Size, Trail>(), open = List<(Level, Size)>()
  for index, sentence in sentences {
    if sentence.first_in is some(:section(level)) { open.retain(((above, _)) => above < level) }
    if not paired.has(index) { found[index] = open.map(((_, number)) => number) }
    some(:section(level)) = sentence.first_in else continue

    // A heading may have several sentences.
    rest = sentences[index + 1..]
    more = rest.find_where(each => each.starts(:paragraph)) else rest.size
    title = sentences[index..index + 1 + more].map(each => each.key)
    open.push((level, numbers.get_or_insert(title, numbers.size)))
  }

  found
}

// Lists in order the sentences that have the same words, and the same `compared` headings above
// the nearest `skipped`.
fn grouped(
  sentences: [Passage],
  unpaired: Map<Size, Trail>,
  skipped: Size,
  compared: Size,
) -> Map<(Text, Trail), List<Size>> {
  var groups = Map<(Text, Trail), List<Size>>()
  for index, sentence in sentences {
    trail = unpaired.get(index) else continue
    if skipped > 0 and trail.size <= skipped { continue }
    above = trail[..trail.size - skipped].last_items(compared)
    groups.get_or_insert((sentence.key, copy above), []).push(index)
  }

  groups
}
