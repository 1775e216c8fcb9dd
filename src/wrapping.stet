// Chooses where a paragraph's lines break in the file. layout.stet does that for the screen.
import unicode
import ./paragraphs
import ./respacing { Respacing }

const max_line_chars = 72

// Rewraps the paragraph or list item on the line that has this offset, if there is one.
pub fn rewrap(text: Str, at: Size) -> Respacing? {
  (lead, place) = try paragraphs.running_text_at(text, at)
  words = respacing.find_words(place.of(text)).map(word => word.of(place.of(text)))
  if words.is_empty() { return none }
  flow = Flow.new(lead.of(text), words)
  Respacing.new(text, place, flow.line_starts(), flow.indent)
}

// `columns` has where each word would start if they were all on one line, and where one more would.
type Flow { indent: Size, columns: List<Size> }

fn Flow.new(lead: Str, words: [Str]) -> Flow {
  var columns: List<Size> = [0]
  for index, word in words {
    columns.push(columns[index] + unicode.grapheme_count(word) + 1)
  }

  Flow { indent: unicode.grapheme_count(lead), columns }
}

fn Flow.word_count(self) -> Size { @columns.size - 1 }

// A line has the words from index `first` up to `end`.
fn Flow.fits(self, first: Size, end: Size) -> Bool {
  @indent + @columns[end] - @columns[first] - 1 <= max_line_chars
}

fn Flow.line_starts(self) -> Set<Size> {
  var starts = Set<Size>(), first = 0
  for index in 1..@word_count() {
    if not @fits(first, index + 1) {
      starts.add(index)
      first = index
    }
  }

  starts
}
