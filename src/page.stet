// Draws the text with its warnings marked.
import unicode
import extra/tui { Frame, Style }
import ./editor { Editor }
import ./findings { Kind, Warning }
import ./layout
import ./span { Span }

// The margin has a letter for each kind of warning in the row, so the marks don't rely on colour.
const left_margin = 4
const right_margin = 2

pub table letter(kind: Kind) -> Str {
  :long    => "L"
  :jargon  => "J"
  :passive => "P"
}

pub table style_of(kind: Kind) -> Style {
  :long    => Style { color: :yellow }
  :jargon  => Style { color: :magenta, bold: true, underline: true }
  :passive => Style { color: :cyan, italic: true, underline: true }
}

pub fn text_width(columns: Size) -> layout.Width { max(columns - left_margin - right_margin, 1) }

type Mark { warning: Warning, is_open: Bool }

// `top` is where the first row starts.
pub fn draw(edit frame: Frame, pad: Editor, top: Size) {
  text = pad.draft.text
  rows = layout.rows_from(text, top, max(frame.rows - 1, 0), text_width(frame.columns))
  visible = Span { start: top, end: rows[rows.size - 1].end }
  marks = pad.draft.found.warnings
    .filter(warning => warning.span.overlaps(visible))
    .map(warning => Mark { warning, is_open: pad.draft.is_open(warning) })

  for number, row in rows {
    in_row = marks.filter(mark => mark.warning.span.overlaps(row))
    draw_margin(edit frame, number, in_row)

    var at = row.start, column = left_margin
    for grapheme in unicode.graphemes(row.of(text)) {
      style = Style { ..style_at(at, in_row), reverse: pad.selection().has(at) }
      frame.put(column, number, layout.glyph(grapheme), style)
      at += grapheme.size
      column += layout.glyph_width(grapheme)
    }

    if row.has(pad.cursor) or (pad.cursor == row.end and layout.ends_line(text, row)) {
      frame.cursor = (left_margin + layout.column_of(text, row, pad.cursor), number)
    }
  }
}

// A dismissed warning has a small, faint letter.
fn draw_margin(edit frame: Frame, row: Size, marks: [Mark]) {
  for column, kind in Kind.all {
    if marks.any(mark => mark.warning.kind == kind and mark.is_open) {
      frame.put(column, row, letter(kind), Style { color: style_of(kind).color, bold: true })
    } else if marks.any(mark => mark.warning.kind == kind) {
      frame.put(column, row, letter(kind).lower_ascii(), Style { dim: true })
    }
  }
}

// A long sentence comes before the warnings inside it, so theirs are the marks that show.
fn style_at(at: Size, marks: [Mark]) -> Style {
  mark = marks.last_where(each => each.is_open and each.warning.span.has(at)) else return Style {}
  style_of(mark.warning.kind)
}
