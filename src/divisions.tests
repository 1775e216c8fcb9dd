import ./helpers { place_of }

// Returns what "Two" starts, when this comes between it and the sentence before.
fn started_by_two(gap: Str, rest: Str = "") -> Division? {
  text = "One.{gap}Two{rest}"
  started_after(text, Span { start: "One.".size, end: place_of(text, "Two").start })
}

test "a sentence starts the largest division that it's first in" {
  expect started_by_two(each(" ", "\n")) is none
  expect started_by_two(each("\n- ", "\n| ")) == :paragraph
  expect started_by_two(each("\n\n", "\n\n- ")) == :block
  expect started_by_two("\n### ") == :section(3)
  expect started_by_two("\n\n", rest: "\nlines\n===") == :section(1)
  expect started_by_two("\n\n", rest: "\n --- ") == :section(2)
}

test "a section starts at up to six hashes, with or without a space after them" {
  expect started_by_two("\n\n##") == :section(2)
  expect started_by_two("\n\n###### ") == :section(6)
  expect started_by_two("\n\n####### ") == :block
}

test "whatever starts a division starts each smaller one too" {
  largest_first: List<Division> = [:section(1), :section(2), :section(6), :block, :paragraph]
  (one, other) = (each(0..5), each(0..5))
  expect largest_first[one].also_starts(largest_first[other]) == (one <= other)
}
