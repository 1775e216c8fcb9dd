// A change to nothing but the spacing between words. Here a word is all that's between spacing,
// with its punctuation and any no-break spaces.
import ./change { Change }
import ./span { Span }

const spacing = ascii_set(" \t\n")

pub fn find_words(text: Str) -> List<Span> {
  var found = List<Span>(), start = text.skip(0, spacing)
  while start < text.size {
    end = start + (text[start..].find_in(spacing) else text.size - start)
    found.push(Span { start, end })
    start = text.skip(end, spacing)
  }

  found
}

// `before` and `after` have where each word is, counting from the start of the change.
pub type Respacing { pub readonly change: Change, before: List<Span>, after: List<Span> }

// Puts one space between the words in `place`, or a line break and `indent` spaces in front of
// those whose indexes are in `line_starts`.
pub fn Respacing.new(text: Str, place: Span, line_starts: Set<Size>, indent: Size) -> Respacing {
  removed = place.of(text)
  before = find_words(removed)
  line_break = "\n{" ".repeat(indent)}"
  var inserted = "", after = List<Span>()
  for index, word in before {
    if index > 0 {
      inserted.add(if line_starts.has(index) { line_break[..] } else { " " })
    }

    after.push(word.shifted(inserted.size - word.start))
    inserted.add(word.of(removed))
  }

  Respacing { change: Change { removed: place, inserted }, before, after }
}

// Returns where the byte at this offset ends up, or none if it's spacing that's replaced.
pub fn Respacing.destination(self, at: Size) -> Size? {
  place = @change.removed
  if not place.has(at) { return @change.destination(at) }
  index = @before.partition_point(word => place.start + word.end <= at)
  word = try @before.get(index)
  if at < place.start + word.start { none } else { at - word.start + @after[index].start }
}

// A cursor in the spacing goes to the next word, or to the end of the last.
pub fn Respacing.cursor_after(self, at: Size) -> Size {
  if @destination(at) is some(moved) { return moved }
  start = @change.removed.start
  next = @before.find_where(word => at < start + word.start) else return @change.inserted_span().end
  start + @after[next].start
}
