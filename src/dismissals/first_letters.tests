import ../document { Document }
import ../editor { Editor, fill_clipboard, select, select_first, type_text }
import ../helpers { built_in_style, lengths, marks, with_dismissed }
import ../style

type Order = delete_then_type | type_over | type_then_delete

test "splitting a sentence just before dismissed words keeps their reason" {
  var pad = Editor.new(with_dismissed("Fill it in and submit the form.", 0, built_in_style()))
  select_first(edit pad, " and")
  pad.type_char('.')
  select_first(edit pad, "s")
  order = each(Order.all)
  if order is :delete_then_type { pad.insert("") }
  if order is :type_then_delete { pad.move_to(pad.selection().start) }
  pad.type_char('S')
  if order is :type_then_delete { pad.delete_to(pad.next_char()) }

  expect pad.draft.text == "Fill it in. Submit the form." and lengths(pad.draft) == [3, 3]
  expect marks(pad.draft) == "Submit (legal)"
}

test "putting the first letter back hides a warning again, but typing all of its words doesn't" {
  (text, deleted, retyped, expected) = each(
    ("Submit the form.", "S", "Then s", "submit (legal)"),
    ("We have a number of forms.", "We have a", "A", "A number of (legal)"),
    ("Submit the form.", "Submit", "Submit", "Submit"),
  )
  var pad = Editor.new(with_dismissed(text, 0, built_in_style()))
  select_first(edit pad, deleted)
  pad.insert("")
  type_text(edit pad, retyped)
  expect marks(pad.draft) == expected
}

// Dismissed words, as their first letter and the rest.
table Flagged | first: Str | rest: Str {
  one_word    | "s"        | "ubmit"
  one_letter  | "a"        | " number of"
  passive     | "i"        | "s paid"
  apostrophe  | "i"        | "'m told"
  accent      | "é"        | "tude"
  two_chars   | "e\u{301}" | "lan"
  long        | "w"        | "e go on and on and on and on"
}

// The middle one of three identical sentences has its warning dismissed.
fn between_twins(flagged: Flagged) -> Editor {
  house =
    style.parse("[sentences]\nmax words = 8\n[phrases]\nsubmit\na number of\nétude\ne\u{301}lan")
  sentence = "{flagged.first}{flagged.rest}."
  var pad = Editor.new(Document.new("{sentence} {sentence} {sentence}", Frozen.of(house)))
  pad.dismiss(pad.draft.found.warnings[1], "legal")
  pad
}

type Piece = nothing | small | capital | other_letter | space | stop | whole_twin | the_rest

fn Piece.spelled(self, flagged: Flagged) -> Text {
  match self {
    :nothing => ""
    :small => flagged.first
    :capital => unicode.upper(flagged.first)
    :other_letter => "o"
    :space => " "
    :stop => ". "
    :whole_twin => "{flagged.first}{flagged.rest}. "
    :the_rest => "{flagged.rest}. "
  }
}

type Few = Int where 0 <= it < 6
type Way = keys | outside_paste | cut_then_keys | clipboard

// Puts the text in place of the selection.
fn Editor.put(edit self, text: Str, way: Way) {
  if way is :cut_then_keys and @has_selection() { @cut() }
  if text.is_empty() or way is :outside_paste { return @insert(text) }
  if way is not :clipboard { return type_text(edit self, text) }

  fill_clipboard(edit self, text)
  @paste()
}

test "a reason goes with the rest of its words, whatever is done to the text in front of that" (
  flagged: Flagged,
  edits: List<(Few, Few, Piece, Way)>,
  is_capital: Bool,
  last_way: Way,
) {
  var pad = between_twins(flagged)
  start = "{flagged.first}{flagged.rest}. ".size
  tail_size = "{flagged.rest}. {flagged.first}{flagged.rest}.".size

  // The model is the pieces between the first sentence and the rest of the dismissed words.
  var pieces: List<Text> = [flagged.first]
  for (back, count, piece, way) in edits.first_items(12) {
    to = pieces.size - back % (pieces.size + 1)
    from = max(to - count % 3, 0)
    select(edit pad, start + pieces[..from].join("").size, pieces[from..to].join("").size)
    pad.put(piece.spelled(flagged), way)
    pieces.remove_range(from, to)
    if piece is not :nothing { pieces.insert(from, piece.spelled(flagged)) }

    rest = pad.draft.text.size - tail_size
    for warning in pad.draft.found.warnings {
      is_the_same = warning.span.has(rest)
        and words.key(warning.span.of(pad.draft.text)) == "{flagged.first}{flagged.rest}"
      expect pad.draft.is_open(warning) != is_the_same
    }
  }

  pad.move_to(pad.draft.text.size - tail_size)
  pad.put(". {(if is_capital { Piece.capital } else { Piece.small }).spelled(flagged)}", last_way)
  warnings = pad.draft.found.warnings
  expect pad.draft.reason(warnings[warnings.size - 2]) == "legal"
  expect pad.draft.dismissed_count() == 1
}

test "words that are all deleted, in any order, and typed again have no reason" (
  flagged: Flagged,
  picks: List<u8>,
) {
  var pad = between_twins(flagged)
  wording = "{flagged.first}{flagged.rest}"
  start = "{wording}. ".size
  var left: List<Size> = unicode.graphemes(wording).map(each => each.size)
  for step in 0..left.size {
    index = Int(picks.get(step) else 0) % left.size
    select(edit pad, start + left[..index].sum(), left.remove(index))
    pad.insert("")
  }

  type_text(edit pad, wording)
  expect marks(pad.draft).split('|').count() == 3 and pad.draft.dismissed_count() == 0
}

test "a slip just after the first letter is put right from either side, even after a move" {
  var pad = Editor.new(with_dismissed("Submit it. Go. ", 0, built_in_style()))
  pad.move_to(1)
  pad.type_char('u')
  is_moved = each(true, false)
  if is_moved {
    pad.cut()
    pad.move_to(pad.draft.text.size)
    pad.paste()
  }

  select(edit pad, each(1, 2) + if is_moved { "Go. ".size } else { 0 }, 1)
  pad.insert("")
  expect marks(pad.draft) == "Submit (legal)"
}

test "a sentence that's moved without its first letter has its reason when that's put back" {
  var pad = Editor.new(with_dismissed("Submit it. Go. ", 0, built_in_style()))
  pad.delete_to(pad.next_char())
  pad.cut()
  pad.move_to(pad.draft.text.size)
  pad.paste()
  pad.move_to("Go. ".size)
  type_text(edit pad, "So s")
  expect marks(pad.draft) == "submit (legal)"
}
