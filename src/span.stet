// A stretch of a text, from one byte offset up to another.
pub data Span { start: Size, end: Size } where start <= end

pub fn Span.overlaps(self, other: Span) -> Bool { @start < other.end and other.start < @end }

pub fn Span.has(self, at: Size) -> Bool { @start <= at < @end }

pub fn Span.shifted(self, by: Int) -> Span { Span { start: @start + by, end: @end + by } }

pub fn Span.of(self, text: Str) -> Str { text[@start..@end] }
