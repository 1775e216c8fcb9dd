// Finds the line that has an offset. A line doesn't include its line break, and the offset of that
// break counts as in it.

pub inline fn start(text: Str, offset: Size) -> Size {
  (text.bytes[..offset].find_last('\n') else -1) + 1
}

pub inline fn end(text: Str, offset: Size) -> Size {
  offset + text.bytes[offset..].find_or_end('\n')
}

pub inline fn at(text: Str, offset: Size) -> Str { starting_at(text, start(text, offset)) }

// This saves looking back, where a line's start is known.
pub inline fn starting_at(text: Str, line_start: Size) -> Str { text[line_start..].cut('\n').0 }
