// The quotations that are open at some point in a paragraph, as it's read from its start.

// An opening mark that's waiting for its closing one. The mark in 'your parents' home' may close
// it, but only if no clearer one follows, so that's kept as `possible_end`.
pub data Opened { start: Size, possible_end: Size? = none }

pub type Nesting {
  // The innermost is last.
  pub readonly opened: List<Opened> = [],
  // The indexes of those that have no possible end, since a long paragraph may have thousands that
  // do.
  endless: List<Size> = [],
  // A possible end up to here has had a new sentence or quotation after it.
  settled_to: Size = 0,
}
  claim every index, each in @opened { (each.possible_end is none) == @endless.has(index) }
  claim every i, index in @endless {
    index < @opened.size and every j in 0..i { @endless[j] < index }
  }

pub fn Nesting.new() -> Nesting { Nesting {} }

pub fn Nesting.open(edit self, at: Size) {
  @endless.push(@opened.size)
  @opened.push(Opened { start: at })
  @settle(at)
}

// Closes the innermost quotation, and returns where it starts. Any possible end that it had is then
// spare, so that passes outwards.
pub fn Nesting.close(edit self) -> Size? {
  innermost = try @opened.pop()
  if innermost.possible_end is some(spare) { @offer_end(spare) } else { _ = @endless.pop() }
  innermost.start
}

// Gives a possible end to the innermost quotation that has none.
pub fn Nesting.offer_end(edit self, end: Size) {
  if @endless.pop() is some(index) { @opened[index].possible_end = end }
}

// Notes that a sentence or a quotation starts here.
pub fn Nesting.settle(edit self, at: Size) { @settled_to = at }

// Says whether the text has moved on since the innermost quotation's possible end.
pub fn Nesting.has_settled_end(self) -> Bool {
  @opened.last()?.possible_end is some(end) and end <= @settled_to
}

// Says whether any quotation is sure to be open still.
pub fn Nesting.has_endless(self) -> Bool { not @endless.is_empty() }
