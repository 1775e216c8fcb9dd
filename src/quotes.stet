// Finds what's between quotation marks in a paragraph.
part proofs/quotes

import ./quote_marks { role }
import ./span { Span }
import ./words { char_at, char_starting }

type Marks { straight: Char, opening: Char, closing: Char }

const double_marks = Marks { straight: '"', opening: '“', closing: '”' }
const single_marks = Marks { straight: '\'', opening: '‘', closing: '’' }

// Returns a flag for each byte, which is true in a quotation and on its marks. A quotation that
// isn't closed doesn't count, so a stray mark can't hide the warnings after it.
pub fn quoted_bytes(paragraph: Str) -> List<Bool> {
  claim result.size == paragraph.size

  // All that's between “ and its own ” is quoted, whatever it holds in curly or single marks.
  claim every start in 0..paragraph.size {
    every last in start..paragraph.size {
      if is_curly_pair(paragraph, start, last) {
        every at in start..=last { result[at] }
      }
    }
  }

  // Nothing is quoted unless it's between two marks of one kind.
  claim every at in 0..paragraph.size {
    if result[at] {
      is_between(paragraph, at, double_marks) or is_between(paragraph, at, single_marks)
    }
  }

  var quoted = List.filled(paragraph.size, false)
  all = quotations(paragraph, double_marks).found + quotations(paragraph, single_marks).found
  for done, quotation in all {
    invariant every at in 0..paragraph.size {
      quoted[at] == any each in all[..done] { each.start <= at < each.end }
    }

    quoted[quotation.start..quotation.end].fill(true)
  }

  quoted
}

pub fn starts_with_opening(paragraph: Str) -> Bool {
  at = first_mark_at(paragraph)
  char_at(paragraph, at) is some(mark)
    and mark is '"' | '“'
    and role(mark, "", paragraph[at + mark.utf8_size()..], is_inside: false) is :opens
      | :opens_symbol(_)
}

fn first_mark_at(paragraph: Str) -> Size { words.skip_while(paragraph, 0, char => char.is_space()) }

// The `ends` of quotations that began before a paragraph, and the `starts` of those that it leaves
// open. Both are in order.
pub data Unpaired { ends: List<Size>, starts: List<Size> }

// If the paragraph `is_carried_on`, its first mark stands for the one that opened the quotation.
pub fn unpaired(paragraph: Str, is_carried_on: Bool) -> Unpaired {
  claim every end in result.ends { double_closes_by(paragraph, end) }
  claim every start in result.starts { double_opens_at(paragraph, start) }

  all = quotations(paragraph, double_marks)
  if not is_carried_on { return Unpaired { ends: [], starts: all.unclosed } }

  first = first_mark_at(paragraph)
  closed = all.found.filter(each => each.start == first and not all.unclosed.has(first))
  Unpaired {
    ends: closed.map(each => each.end) + all.unopened,
    starts: all.unclosed.filter(start => start != first),
  }
}

// An opening mark that's waiting for its closing one. The mark in 'your parents' home' may close
// it, but only if no clearer one follows, so that's kept as `possible_end`.
type Opened { start: Size, possible_end: Size? = none }

// `found` has any quotations that are inside others too. `unopened` has where each spare closing
// mark ends, and `unclosed` where each spare opening one starts.
type Quotations { found: List<Span>, unopened: List<Size>, unclosed: List<Size> }

fn quotations(text: Str, marks: Marks) -> Quotations {
  require marks == double_marks or marks == single_marks
  claim every each in result.found {
    opens_at(text, each.start, marks) and closes_by(text, each.end, marks)
  }

  claim every end in result.unopened { closes_by(text, end, marks) }
  claim every start in result.unclosed { opens_at(text, start, marks) }

  claim if marks == double_marks {
    every start in 0..text.size {
      every last in start..text.size {
        if is_curly_pair(text, start, last) {
          any each in result.found { each.start == start and last < each.end }
        }
      }
    }
  }

  var found = List<Span>(), opened = List<Opened>(), unopened = List<Size>()

  // The indexes of those in `opened` that have no possible end, since a long paragraph may have
  // thousands that do.
  var endless = List<Size>()

  // Where the latest sentence or quotation began.
  var latest_start = 0, from = 0
  while from < text.size {
    invariant text.is_boundary(from)
    invariant every end in unopened { closes_by(text, end, marks) }
    invariant every each in found {
      opens_at(text, each.start, marks) and closes_by(text, each.end, marks)
    }

    invariant every each in opened {
      opens_at(text, each.start, marks)
        and if each.possible_end is some(end) { closes_by(text, end, marks) }
    }

    invariant if marks == double_marks {
      every start in 0..from {
        depth(text, start, from) == 0
          or (depth(text, start, from) <= opened.size
            and opened[opened.size - depth(text, start, from)].start == start)
      }
    }

    invariant if marks == double_marks {
      every start in 0..from {
        every last in start..from {
          if is_curly_pair(text, start, last) {
            any each in found { each.start == start and last < each.end }
          }
        }
      }
    }

    at = text.skip(from, plain_bytes)
    proof depth_is_level(text, from, at)
    char = char_at(text, at) else break
    from = at + char.utf8_size()
    proof depth_is_level(text, at + 1, from)
    if char is '.' | '?' | '!' and is_space_at(text, at + 1) { latest_start = at + 1 }
    if char != marks.straight and char != marks.opening and char != marks.closing { continue }
    end = from
    played = role(char, text[..at], text[end..], is_inside: not endless.is_empty())
    match played {
      :not_a_mark => {}
      :opens | :opens_symbol(_) => {
        // In "say "stop "." the last two marks close the quotations that they seem to be inside.
        if played is :opens_symbol(size) {
          offer_end(edit opened, edit endless, end)
          offer_end(edit opened, edit endless, end + size + 1)
        }

        endless.push(opened.size)
        opened.push(Opened { start: at })
        latest_start = at
      }
      // In 'my parents' names'. the last mark is the clearer one, unless the first one's sentence
      // has ended.
      :may_close if is_space_at(text, end) or may_have_closed_by(opened, latest_start) =>
        offer_end(edit opened, edit endless, end)
      :closes | :may_close => if opened.pop() is some(innermost) {
        found.push(Span { start: innermost.start, end })
        if innermost.possible_end is some(spare) {
          offer_end(edit opened, edit endless, spare)
        } else {
          _ = endless.pop()
        }
      } else if played is :closes {
        unopened.push(end)
      }
    }
  }

  found.append(opened.filter_map(each => Span { start: each.start, end: try each.possible_end }))

  // A “ that has only an inch mark to close it may have its own ” in a later paragraph.
  last_curly = text.find_last_bytes("”") else -1
  opened.retain(each => match each.possible_end {
    none => true
    some(end) => text[each.start..].starts_with("“") and last_curly < end
  })

  Quotations { found, unopened, unclosed: opened.map(each => each.start) }
}

// The whole text is searched for long quotations at each key, so these are skipped in runs.
const plain_bytes = ascii_set_where(byte => byte is not '.' | '?' | '!' | '"' | '\'')

fn may_have_closed_by(opened: [Opened], at: Size) -> Bool {
  opened.last()?.possible_end is some(end) and end <= at
}

// Gives a possible end to the innermost quotation that has none.
fn offer_end(edit opened: List<Opened>, edit endless: List<Size>, end: Size) {
  if endless.pop() is some(index) { opened[index].possible_end = end }
}

fn is_space_at(text: Str, at: Size) -> Bool { char_at(text, at) is some(char) and char.is_space() }

pub spec fn double_opens_at(text: Str, at: Int) -> Bool { opens_at(text, at, double_marks) }

pub spec fn double_closes_by(text: Str, end: Int) -> Bool { closes_by(text, end, double_marks) }
