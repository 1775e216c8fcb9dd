// The terms that the claims about quotations use.
part of quotes

// Each start is at an opening mark, and each end is just after a closing one.
spec fn Quotations.are_at_marks(self, text: Str, marks: Marks) -> Bool {
  (every each in @found {
    opens_at(text, each.start, marks) and closes_by(text, each.end, marks)
  })
    and (every end in @unopened { closes_by(text, end, marks) })
    and every each in @nesting.opened {
      opens_at(text, each.start, marks)
        and if each.possible_end is some(end) { closes_by(text, end, marks) }
    }
}

// Each “ that has its own ” before `to` starts a quotation that reaches that far.
spec fn has_curly_pairs(found: [Span], text: Str, to: Int) -> Bool {
  every start in 0..to {
    every last in start..to {
      if is_curly_pair(text, start, last) {
        any each in found { each.start == start and last < each.end }
      }
    }
  }
}

// Each “ that's still open at `to` is in the list, as far from its end as it's deep.
spec fn has_open_curly_marks(opened: [Opened], text: Str, to: Int) -> Bool {
  every start in 0..to {
    depth(text, start, to) == 0
      or (depth(text, start, to) <= opened.size
        and opened[opened.size - depth(text, start, to)].start == start)
  }
}

spec fn is_curly_pair(text: Str, start: Int, last: Int) -> Bool {
  depth(text, start, last) == 1 and char_starting(text, last) == '”'
}

// Counts the “ marks from `start` that are still open at `at`. It's 0 unless there's one at
// `start`, once that has closed, and after a straight " mark, which could face either way.
spec fn depth(text: Str, start: Int, at: Int) -> Int {
  decreases at - start
  claim result >= 0

  if at <= start { return 0 }
  before = depth(text, start, at - 1)
  if before == 0 and at - 1 != start { return 0 }
  match char_starting(text, at - 1) {
    some('“') => before + 1
    some('”') => max(before - 1, 0)
    some('"') => 0
    else => before
  }
}

// Nothing opens or closes in a stretch that has no double marks.
proof fn depth_is_level(text: Str, from: Int, to: Int) {
  require from <= to
  require every at in from..to { char_starting(text, at) is not some('“' | '”' | '"') }
  decreases to - from
  claim every start in 0..to {
    every at in from..=to { depth(text, start, at) == depth(text, start, from) }
  }

  if from < to { depth_is_level(text, from, to - 1) }
}

spec fn is_between(text: Str, at: Int, marks: Marks) -> Bool {
  (any start in 0..=at { opens_at(text, start, marks) })
    and any end in at + 1..=text.size { closes_by(text, end, marks) }
}

spec fn opens_at(text: Str, at: Int, marks: Marks) -> Bool {
  char_starting(text, at) is some(mark) and (mark == marks.straight or mark == marks.opening)
}

spec fn closes_by(text: Str, end: Int, marks: Marks) -> Bool {
  char_starting(text, end - 1) == marks.straight or char_starting(text, end - 3) == marks.closing
}
