// Finds what's between quotation marks in a paragraph.
part proofs/quotes

import ./nesting { Nesting, Opened }
import ./quote_marks { role }
import ./span { Span }
import ./words { char_at, char_starting }

type Marks { straight: Char, opening: Char, closing: Char }

const double_marks = Marks { straight: '"', opening: '“', closing: '”' }
const single_marks = Marks { straight: '\'', opening: '‘', closing: '’' }

// Returns a flag for each byte, which is true in a quotation and on its marks. A quotation that
// isn't closed doesn't count, so a stray mark can't hide the warnings after it.
pub fn quoted_bytes(paragraph: Str) -> List<Bool> {
  claim result.size == paragraph.size

  // All that's between “ and its own ” is quoted, whatever it holds in curly or single marks.
  claim every start in 0..paragraph.size {
    every last in start..paragraph.size {
      if is_curly_pair(paragraph, start, last) {
        every at in start..=last { result[at] }
      }
    }
  }

  // Nothing is quoted unless it's between two marks of one kind.
  claim every at in 0..paragraph.size {
    if result[at] {
      is_between(paragraph, at, double_marks) or is_between(paragraph, at, single_marks)
    }
  }

  var quoted = List.filled(paragraph.size, false)
  all = quotations(paragraph, double_marks).found + quotations(paragraph, single_marks).found
  for done, quotation in all {
    invariant every at in 0..paragraph.size {
      quoted[at] == any each in all[..done] { each.start <= at < each.end }
    }

    quoted[quotation.start..quotation.end].fill(true)
  }

  quoted
}

pub fn starts_with_opening(paragraph: Str) -> Bool {
  at = first_mark_at(paragraph)
  char_at(paragraph, at) is some(mark)
    and mark is '"' | '“'
    and role(mark, "", paragraph[at + mark.utf8_size()..], is_inside: false) is :opens
      | :opens_symbol(_)
}

fn first_mark_at(paragraph: Str) -> Size { words.skip_while(paragraph, 0, char => char.is_space()) }

// The `ends` of quotations that began before a paragraph, and the `starts` of those that it leaves
// open. Both are in order.
pub data Unpaired { ends: List<Size>, starts: List<Size> }

// If the paragraph `is_carried_on`, its first mark stands for the one that opened the quotation.
pub fn unpaired(paragraph: Str, is_carried_on: Bool) -> Unpaired {
  claim every end in result.ends { double_closes_by(paragraph, end) }
  claim every start in result.starts { double_opens_at(paragraph, start) }

  all = quotations(paragraph, double_marks)
  unclosed = left_open(paragraph, all.nesting.opened)
  if not is_carried_on { return Unpaired { ends: [], starts: unclosed } }

  first = first_mark_at(paragraph)
  closed = all.found.filter(each => each.start == first and not unclosed.has(first))
  Unpaired {
    ends: closed.map(each => each.end) + all.unopened,
    starts: unclosed.filter(start => start != first),
  }
}

// Returns where each quotation starts that a later paragraph could close. One that has a possible
// end is over, unless it's a “ that has only an inch mark to close it, with no ” after that.
fn left_open(paragraph: Str, opened: [Opened]) -> List<Size> {
  last_curly = paragraph.find_last_bytes("”") else -1
  unclosed = opened.filter(each => match each.possible_end {
    none => true
    some(end) => paragraph[each.start..].starts_with("“") and last_curly < end
  })

  unclosed.map(each => each.start)
}

// `found` has any quotations that are inside others too, and `unopened` has where each spare
// closing mark ends. `nesting` has those that no clear mark has closed.
type Quotations {
  found: List<Span> = [],
  unopened: List<Size> = [],
  nesting: Nesting = Nesting.new(),
}

fn quotations(text: Str, marks: Marks) -> Quotations {
  require marks == double_marks or marks == single_marks
  claim result.are_at_marks(text, marks)
  claim if marks == double_marks { has_curly_pairs(result.found, text, text.size) }

  var all = Quotations {}, from = 0
  while from < text.size {
    invariant text.is_boundary(from) and all.are_at_marks(text, marks)
    invariant if marks == double_marks { has_open_curly_marks(all.nesting.opened, text, from) }
    invariant if marks == double_marks { has_curly_pairs(all.found, text, from) }

    at = text.skip(from, plain_bytes)
    proof depth_is_level(text, from, at)
    char = char_at(text, at) else break
    from = at + char.utf8_size()
    proof depth_is_level(text, at + 1, from)
    if char == marks.straight or char == marks.opening or char == marks.closing {
      all.read_mark(text, char, at)
    } else if char is '.' | '?' | '!' and is_space_at(text, from) {
      all.nesting.settle(from)
    }
  }

  // With no clearer mark to come, each possible end is a real one.
  all.found.append(all.nesting.opened.filter_map(each => Span {
    start: each.start,
    end: try each.possible_end,
  }))

  all
}

// The whole text is searched for long quotations at each key, so these are skipped in runs.
const plain_bytes = ascii_set_where(byte => byte is not '.' | '?' | '!' | '"' | '\'')

fn Quotations.read_mark(edit self, text: Str, mark: Char, at: Size) {
  end = at + mark.utf8_size()
  played = role(mark, text[..at], text[end..], is_inside: @nesting.has_endless())
  match played {
    :not_a_mark => {}
    :opens => @nesting.open(at)
    :opens_symbol(size) => {
      // In "say "stop "." the last two marks close the quotations that they seem to be inside.
      @nesting.offer_end(end)
      @nesting.offer_end(end + size + 1)
      @nesting.open(at)
    }
    // In 'my parents' names'. the last mark is the clearer one, unless the first one's sentence has
    // ended.
    :may_close if is_space_at(text, end) or @nesting.has_settled_end() => @nesting.offer_end(end)
    :closes | :may_close => if @nesting.close() is some(start) {
      @found.push(Span { start, end })
    } else if played is :closes {
      @unopened.push(end)
    }
  }
}

fn is_space_at(text: Str, at: Size) -> Bool { char_at(text, at) is some(char) and char.is_space() }

pub spec fn double_opens_at(text: Str, at: Int) -> Bool { opens_at(text, at, double_marks) }

pub spec fn double_closes_by(text: Str, end: Int) -> Bool { closes_by(text, end, double_marks) }
