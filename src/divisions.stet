// The sections, blocks and paragraphs that a text's sentences are grouped in.
import ./lines
import ./paragraphs
import ./span { Span }

pub const deepest_level = 6

// A heading's level, as in Markdown.
pub type Level = Int where 1 <= it <= deepest_level

// A section runs from its heading to the next that's no deeper. A block is all that's between blank
// lines, and a list item or a table's cell is a paragraph in one.
pub type Division = section(Level) | block | paragraph

// Says whether the start of this division is also the start of one like `other`.
pub fn Division.also_starts(self, other: Division) -> Bool {
  match (self, other) {
    (:section(level), :section(other_level)) => level <= other_level
    (:section(_), _) | (:block, :block) | (_, :paragraph) => true
    else => false
  }
}

// Returns the largest division that a sentence is first in, or none in the middle of a paragraph.
// `gap` is what's between the sentence and the one before it.
pub fn started_after(text: Str, gap: Span) -> Division? {
  line_breaks = gap.of(text).count("\n")
  if gap.start > 0 and line_breaks == 0 { return none }
  line_start = lines.start(text, gap.end)
  if hash_level(text[line_start..]) is some(level) { return :section(level) }
  if paragraphs.continues_at(text, line_start) { return none }
  if paragraphs.underlined_level(text, line_start) is some(level) { return :section(level) }
  if line_breaks > 1 { :block } else { :paragraph }
}

// This isn't `paragraphs.classify`'s rule, which needs a space after the "#" marks and allows any
// number. So "##Fees" starts a section though it's checked as prose, and a heading with seven
// doesn't. Using that rule here would change which of two identical sentences keeps a reason.
fn hash_level(from_line_start: Str) -> Level? {
  Level.of(from_line_start.trim_start().skip(0, "#"))
}
