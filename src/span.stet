// A stretch of a text, from one byte offset up to another.
pub data Span { start: Size, end: Size } where start <= end

pub fn Span.overlaps(self, other: Span) -> Bool { @start < other.end and other.start < @end }

pub fn Span.has(self, at: Size) -> Bool { @start <= at < @end }

pub fn Span.shifted(self, by: Int) -> Span { Span { start: @start + by, end: @end + by } }

pub fn Span.of(self, text: Str) -> Str { text[@start..@end] }

// Each span has some bytes of the text, and ends before the next one starts.
pub spec fn are_in_order(spans: [Span], text_size: Int) -> Bool {
  (every each in spans { each.start < each.end <= text_size }) and every i in 0..spans.size {
    every j in 0..i { spans[j].end <= spans[i].start }
  }
}
