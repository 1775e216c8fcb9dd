import ./span { Span }

// Every edit replaces one span of the text. The span or the replacement may be empty.
pub data Change { removed: Span, inserted: Text }

pub fn Change.insertion(at: Size, text: Str) -> Change {
  Change { removed: Span { start: at, end: at }, inserted: text }
}

pub fn Change.deletion(place: Span) -> Change { Change { removed: place, inserted: "" } }

pub fn Change.apply(self, edit text: Text) {
  claim @turns(old text, text)

  text.replace_range(@removed.start, @removed.end, @inserted)
}

pub spec fn Change.turns(self, before: Str, after: Str) -> Bool {
  @removed.end <= before.size
    and after.bytes
      == before.bytes[..@removed.start] + @inserted.bytes + before.bytes[@removed.end..]
}

// Where the inserted text is afterwards.
pub fn Change.inserted_span(self) -> Span {
  Span { start: @removed.start, end: @removed.start + @inserted.size }
}

// Returns the change that undoes this one.
pub fn Change.inverse(self, before: Str) -> Change {
  Change { removed: @inserted_span(), inserted: @removed.of(before) }
}

// Returns where the byte at this offset ends up, or none if the change removes it.
pub fn Change.destination(self, at: Size) -> Size? {
  if at < @removed.start { return at }
  if at < @removed.end { return none }
  at - @removed.end + @inserted_span().end
}

// A byte that a change doesn't remove is found again at its destination.
pub proof fn destination_has_the_same_byte(change: Change, before: Text, at: Size) {
  require change.removed.start <= change.removed.end <= before.size and at < before.size

  spec after = before.bytes[..change.removed.start]
    + change.inserted.bytes
    + before.bytes[change.removed.end..]
  claim (change.destination(at) is none) == (change.removed.start <= at < change.removed.end)
  claim if change.destination(at) is some(moved) {
    moved < after.size and after[moved] == before[at]
  }
}
