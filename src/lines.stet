// Finds the line that has an offset. A line doesn't include its line break, and the offset of that
// break counts as in it.

pub fn start(text: Str, offset: Size) -> Size { (text.bytes[..offset].find_last('\n') else -1) + 1 }

pub fn end(text: Str, offset: Size) -> Size { offset + text.bytes[offset..].find_or_end('\n') }

pub fn at(text: Str, offset: Size) -> Str { text[start(text, offset)..end(text, offset)] }
