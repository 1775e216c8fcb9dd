// Review files that an earlier version saved.
import io
import system { FakeDisk }
import ./helpers { built_in_style, marks, place_of }
import ./storage { dismiss_first, opened, revise }
import ./style

with Fs, Disk, FileInfo, FileControl = FakeDisk.new()

// Writes the files as they were before lettered lists and footnotes were recognised. The review
// has one dismissal, of the long sentence that starts with this word.
fn save_as_before(text: Str, first_word: Str, flagged: Str) {
  at = place_of(text, first_word).start
  entry = `[{"kind": "long", "at": AT}, {"flagged": WORDS, "reason": "legal"}]`
  review =
    `{"first_draft": "", "text": TEXT, "dismissals": {"by_anchor": [ENTRY], "set_aside": []}}`
  io.save("guide.txt", text)
  io.save(
    "guide.txt.review.json",
    review
      .replace("ENTRY", entry)
      .replace("AT", "{at}")
      .replace("WORDS", `"` + flagged + `"`)
      .replace("TEXT", json.encode("{text}")),
  )
}

const eight = "b c d e f g h i"

test "an earlier version's review keeps a long sentence's reason, without its marker or footnote" {
  (text, first_word, flagged) = each(
    ("Go {eight}.", "Go", "go {eight}"),
    ("Go {eight}.[^1]", "Go", "go {eight} 1"),
    ("Go e.g.[1] {eight}.[2][3]", "Go", "go e.g 1 {eight} 2 3"),
    ("Go {eight} gov.uk/pay.[1]", "Go", "go {eight} gov.uk/pay.[1"),
    ("Wait.\n(ii) **Go** {eight}.", "ii", "ii go {eight}"),
    ("| Wait. | Go {eight}. |", "Go", "go {eight}"),
  )
  save_as_before(text, first_word, flagged)
  if each(true, false) { io.save("guide.txt", "Start.\n\n{text}") }
  for _ in 0..2 {
    var (store, draft) = opened()
    expect draft.found.warnings.map(each => draft.reason(each) else "") == ["legal"]
    expect not store.has_unsaved(draft)
    store.save(draft)
  }
}

test "an earlier version's reason doesn't go to part of what it flagged" {
  (text, flagged) = each(
    ("Go {eight}.[1] Then {eight}.", "go {eight} 1 then {eight}"),
    ("Go {eight}\n(a) then {eight}", "go {eight} a then {eight}"),
    ("| Go {eight} | Then {eight} |", "go {eight} then {eight}"),
  )
  save_as_before(text, "Go", flagged)
  draft = opened().1
  expect draft.open_count(:long) == 2
}

test "a warning that an edit has brought back isn't hidden again by reopening" {
  io.save("guide.txt", "Go {eight} [1]")
  dismiss_first()
  revise(" [", ".[")
  expect opened().1.open_count(:long) == 1
}

test "a review from before verbs were listed keeps its reasons, and the new warnings are open" {
  io.save("guide.txt", "It was submitted. Submit it.")
  var (store, draft) = opened(Frozen.of(style.parse("[phrases]\nsubmit = send")))
  for warning in copy draft.found.warnings { draft.dismiss(warning, "legal") }
  store.save(draft)
  expect marks(opened(built_in_style()).1) == "was submitted (legal)|submitted|Submit (legal)"
}
