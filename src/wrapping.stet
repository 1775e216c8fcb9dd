// Chooses where a paragraph's lines break in the file. layout.stet does that for the screen.
import unicode
import ./lines
import ./paragraphs { Line, classify }
import ./respacing { Respacing }
import ./span { Span }

const max_line_chars = 72

// Rewraps the paragraph or list item on the line that has this offset, if there is one.
pub fn rewrap(text: Str, at: Size) -> Respacing? {
  require text.is_boundary(at)
  claim if result is some(made) {
    made.keeps_words_of(text) and paragraphs.is_in_paragraph_at(text, made.change.removed, at)
  }

  (lead, place) = try paragraphs.running_text_at(text, at)
  words = respacing.find_words(place.of(text)).map(word => word.of(place.of(text)))
  if words.is_empty() { return none }
  flow = Flow.new(lead.of(text), words, classify(lines.starting_at(text, lead.start)))
  Respacing.new(text, place, flow.line_starts(), flow.indent)
}

// A paragraph, all on one line. `columns` has the characters before each word, and before one
// more. `kind` is what its first line has to remain.
type Flow { text: Text, words: List<Span>, columns: List<Size>, indent: Size, kind: Line }

fn Flow.new(lead: Str, words: [Str], kind: Line) -> Flow {
  indent = unicode.grapheme_count(lead)
  var flow = Flow { text: lead, words: [], columns: [indent], indent, kind }
  for index, word in words {
    flow.words.push(Span { start: flow.text.size, end: flow.text.size + word.size })
    flow.columns.push(flow.columns[index] + unicode.grapheme_count(word) + 1)
    flow.text.add("{word} ")
  }

  flow
}

// A line has the words from index `first` up to `end`.
fn Flow.fits(self, first: Size, end: Size) -> Bool {
  @indent + @columns[end] - @columns[first] - 1 <= max_line_chars
}

// It's false of a line that would be taken for a new list item, heading, rule, row or block quote.
// The last line mustn't become one when the user types on, either.
fn Flow.is_read_right(self, first: Size, end: Size) -> Bool {
  (start, kind) = if first == 0 { (0, @kind) } else { (@words[first].start, Line.prose) }
  line = @text[start..@words[end - 1].end]
  classify(line) == kind and (end < @words.size or classify("{line} more") == kind)
}

// Returns where a line may end, in order. That depends on the line that would follow, so it's
// worked out from the last word back.
fn Flow.breaks(self) -> List<Size> {
  var found: List<Size> = [@words.size]
  for first in reverse 1..@words.size {
    furthest = min(found.partition_point(end => not @fits(first, end)), found.size - 1)
    if @is_read_right(first, found[furthest]) { found.push(first) }
  }

  found.reversed()
}

fn Flow.line_starts(self) -> Set<Size> {
  breaks = @breaks()
  var starts = Set<Size>(), first = 0
  while first < @words.size {
    starts.add(first)
    later = breaks[breaks.partition_point(end => end <= first)..]
    fitting = later.partition_point(end => @fits(first, end))

    // If no break will do, the word is one such as "12." that already had a line to itself.
    first = later[..fitting].last_where(end => @is_read_right(first, end))
      else later[fitting..].first_where(end => @is_read_right(first, end))
      else first + 1
  }

  starts
}
