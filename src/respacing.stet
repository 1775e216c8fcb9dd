// A change to nothing but the spacing between words. Here a word is all that's between spacing,
// with its punctuation and any no-break spaces.
import ./change { Change }
import ./span { Span }

const spacing = ascii_set(" \t\n")

// The spans are just the text's words, each of them whole.
spec fn are_words(text: [u8], all: [Span]) -> Bool {
  span.are_in_order(all, text.size)
    and (every word in all { word.end == text.size or is_spacing(text[word.end]) })
    and every at in 0..text.size {
      is_spacing(text[at]) != any word in all { word.start <= at < word.end }
    }
}

spec fn is_spacing(byte: u8) -> Bool { byte is ' ' | '\t' | '\n' }

pub fn find_words(text: Str) -> List<Span> {
  claim are_words(text.bytes, result)

  var found = List<Span>(), start = text.skip(0, spacing)
  while start < text.size {
    invariant 0 <= start <= text.size and span.are_in_order(found, start)
    invariant start == text.size or not is_spacing(text[start])
    invariant every at in 0..start {
      is_spacing(text[at]) != any word in found { word.start <= at < word.end }
    }

    end = start + (text[start..].find_in(spacing) else text.size - start)
    found.push(Span { start, end })
    start = text.skip(end, spacing)
  }

  found
}

// `before` and `after` have where each word is, counting from the start of the change.
pub type Respacing { pub readonly change: Change, before: List<Span>, after: List<Span> }
  claim span.are_in_order(@before, @change.removed.end - @change.removed.start)
  claim span.are_in_order(@after, @change.inserted.size) and @after.size == @before.size
  claim every index, word in @before {
    @after[index].end - @after[index].start == word.end - word.start
  }

// What it puts in has the same words as what it takes out of this text, in the same order.
pub spec fn Respacing.keeps_words_of(self, text: Str) -> Bool {
  if @change.removed.end > text.size { return false }
  removed = text.bytes[@change.removed.start..@change.removed.end]
  are_words(removed, @before)
    and are_words(@change.inserted.bytes, @after)
    and every index, word in @before {
      @change.inserted.bytes[@after[index].start..@after[index].end]
        == removed[word.start..word.end]
    }
}

// Puts one space between the words in `place`, or a line break and `indent` spaces in front of
// those whose indexes are in `line_starts`.
pub fn Respacing.new(text: Str, place: Span, line_starts: Set<Size>, indent: Size) -> Respacing {
  claim result.change.removed == place and result.keeps_words_of(text)

  removed = place.of(text)
  before = find_words(removed)
  line_break = "\n{" ".repeat(indent)}"
  var inserted = "", after = List<Span>()
  for index, word in before {
    invariant after.size == index and are_words(inserted.bytes, after)
    invariant every done in 0..index {
      inserted.bytes[after[done].start..after[done].end]
        == removed.bytes[before[done].start..before[done].end]
    }

    if index > 0 {
      inserted.add(if line_starts.has(index) { line_break[..] } else { " " })
    }

    after.push(word.shifted(inserted.size - word.start))
    inserted.add(word.of(removed))
  }

  Respacing { change: Change { removed: place, inserted }, before, after }
}

// The byte at `from` isn't spacing that's replaced, and it ends up at `to`.
pub spec fn Respacing.moves(self, from: Int, to: Int) -> Bool {
  place = @change.removed
  (from < place.start and to == from)
    or (from >= place.end and to == from - place.end + place.start + @change.inserted.size)
    or any index in 0..@before.size {
      @before[index].start <= from - place.start < @before[index].end
        and to == from - @before[index].start + @after[index].start
    }
}

// Returns where the byte at this offset ends up, or none if it's spacing that's replaced.
pub fn Respacing.destination(self, at: Size) -> Size? {
  claim every to: Int { (result == to) == @moves(at, to) }

  place = @change.removed
  if not place.has(at) { return @change.destination(at) }
  index = @before.partition_point(word => place.start + word.end <= at)
  word = try @before.get(index)
  if at < place.start + word.start { none } else { at - word.start + @after[index].start }
}

// A cursor in the spacing goes to the next word, or to the end of the last.
pub fn Respacing.cursor_after(self, at: Size) -> Size {
  if @destination(at) is some(moved) { return moved }
  start = @change.removed.start
  next = @before.find_where(word => at < start + word.start) else return @change.inserted_span().end
  start + @after[next].start
}
