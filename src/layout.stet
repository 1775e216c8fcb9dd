// Wraps the text into the screen's rows. Only the lines that are asked about are wrapped, so this
// takes no longer in a long text.
import unicode
import extra/tui
import ./lines
import ./span { Span }

// A row may take one more column than this, for the space that it breaks at or for the cursor.
pub type Width = Int where it >= 1

// What's drawn for one character.
pub fn glyph(grapheme: Str) -> Str {
  if grapheme == "\t" { "    " } else { grapheme }
}

pub fn glyph_width(grapheme: Str) -> Size {
  if grapheme.size == 1 and grapheme != "\t" { 1 } else { tui.display_width(glyph(grapheme)) }
}

// If this is false the line wraps, and the offset at the row's end belongs to the next row.
pub fn ends_line(text: Str, row: Span) -> Bool { row.end == text.size or text[row.end] == '\n' }

pub fn column_of(text: Str, row: Span, at: Size) -> Size {
  unicode.graphemes(text[row.start..at]).map(glyph_width).sum()
}

// Returns the offset in the row that's drawn at this column, or else the row's last.
pub fn offset_at(text: Str, row: Span, column: Int) -> Size {
  var at = row.start, used = 0
  for grapheme in unicode.graphemes(row.of(text)) {
    used += glyph_width(grapheme)

    is_last = at + grapheme.size == row.end and not ends_line(text, row)
    if used > column or is_last { break }
    at += grapheme.size
  }

  at
}

// Returns the rows of the line that has this offset.
fn wrap_line(text: Str, inside: Size, width: Width) -> List<Span> {
  line_start = lines.start(text, inside)
  line_end = lines.end(text, inside)
  var rows = List<Span>(), start = line_start, at = line_start, used = 0
  var word_start = line_start, word_width = 0
  for grapheme in unicode.graphemes(text[line_start..line_end]) {
    cells = glyph_width(grapheme)
    is_space = grapheme == " "
    while at > start and used + cells > (if is_space { width + 1 } else { width }) {
      if word_start == start { (word_start, word_width) = (at, 0) }
      rows.push(Span { start, end: word_start })
      (start, used) = (word_start, word_width)
    }

    at += grapheme.size
    used += cells
    word_width += cells
    if is_space { (word_start, word_width) = (at, 0) }
  }

  rows.push(Span { start, end: line_end })
  rows
}

// Returns the row that has this offset and up to `count` more, which go upwards if it's negative.
pub fn rows_from(text: Str, at: Size, count: Int, width: Width) -> List<Span> {
  line = wrap_line(text, at, width)
  index = line.partition_point(row => row.start <= at) - 1
  var rows = if count < 0 { line[..index + 1].reversed() } else { copy line[index..] }
  while rows.size <= count.abs() {
    edge = rows[rows.size - 1]
    if count < 0 {
      if edge.start == 0 { break }
      rows.append(wrap_line(text, edge.start - 1, width).reversed())
    } else {
      if edge.end == text.size { break }
      rows.append(wrap_line(text, edge.end + 1, width))
    }
  }

  rows.truncate(count.abs() + 1)
  rows
}

// Returns the row that's `count` below the one with this offset, or the nearest that there is.
pub fn row_away(text: Str, at: Size, count: Int, width: Width) -> Span {
  rows = rows_from(text, at, count, width)
  rows[rows.size - 1]
}

// Returns where the top row starts, after scrolling as little as possible to show the cursor.
pub fn scroll(text: Str, top: Size, cursor: Size, width: Width, height: Size) -> Size {
  highest = row_away(text, cursor, -max(height - 1, 0), width)
  row_away(text, top.clamp(highest.start, cursor), 0, width).start
}
