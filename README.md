# Plain Language Editor

A full-screen terminal editor for public guidance. As you type, it marks long sentences, jargon and likely passives, and offers the house style's simpler phrases. You can dismiss a warning with a reason, which stays with its sentence. Each save also writes a report that compares the text with its first draft.

## Running it

    stet build
    tmp/main guide.txt
    tmp/main --style house-style.txt guide.txt

The file is plain text or Markdown, in UTF-8, and needn't exist yet. Without `--style`, the editor uses its built-in copy of [house-style.txt](house-style.txt). To make your own, copy that file, which explains its format. It has the sentence limit, the abbreviations, the phrases, and words that are or aren't to count as passives.

The margin shows L for a long sentence, J for jargon and P for a likely passive, and a small letter for a dismissed warning. The panel below the text gives the length of the sentence at the cursor, and explains the warning there.

| Key | What it does |
|-|-|
| Tab, Shift-Tab | Go to the next or previous open warning |
| Ctrl-R | Replace jargon with a simpler phrase |
| Ctrl-D | Dismiss the warning with a reason, or restore it |
| Ctrl-E | Go to the next dismissed warning |
| Ctrl-X, Ctrl-V | Cut the selection, or else the whole sentence, and paste it. This is how to move a sentence |
| Ctrl-Z, Ctrl-Y | Undo and redo |
| Ctrl-P | Preview the report |
| Ctrl-S, Ctrl-Q | Save, and quit |
| Ctrl-G or F1 | List these keys, and those for moving and selecting |

A save writes three files. Keep them together, and rename them together.

| File | What it has |
|-|-|
| guide.txt | The text, and nothing else |
| guide.txt.report.txt | Sentence lengths and warnings, in the first draft and now, with each open warning and each reason |
| guide.txt.review.json | The first draft and the dismissals, for the next session. Delete it to forget them, and start again from today's text |

If the terminal closes while there's unsaved work, that goes in guide.txt.rescued-1, which you can open like any other document.

## What's proved

- A decimal point is never taken for the end of a sentence. Nor is the last stop of a listed abbreviation that starts a paragraph or follows a space, a line break, an opening bracket, a `"`, a hyphen or a slash. A single stop between a word and a space always is, unless it's quoted or the letters before it spell a listed abbreviation. Cutting the text at those stops is only tested.
- No jargon or passive warning covers any part of a quotation that was found. Finding quotations, and leaving their words out of a sentence's length, are only tested.
- Of the phrases that were found in a sentence, no two that overlap are both marked, and one is dropped only for a marked one that overlaps it and is at least as long. Finding them is only tested.
- A dismissal hides just the warning that's of its kind, in its place and has the words that were dismissed, so changed words are flagged again. Dismissing one warning doesn't affect another. Deciding whether two texts have the same words is only tested.
- When dismissals are shifted to allow for an edit, each one whose first letter survives goes with that letter, and keeps its reason. Carrying them through a cut and paste, an undo or an edit in another program is only tested.
- A save replaces the text only after it has written the review file, and never alters a first draft that has any text. Reading that file back is only tested.

Everything else is only tested, including passives, the report, the screen, and saves that meet a power cut, a full disk or another editor. Passives are a guess from word lists, so some are missed and some adjectives are marked. test/session.py types into the built program, with texts of up to 200,000 words.

## The code

| In src/ | What it does |
|-|-|
| words, paragraphs, quotes, sentences | Take a text apart |
| style, phrases, passives, findings | Check it against the house style |
| dismissals, passages, pairing | Keep each reason with its sentence |
| span, change, document, editor | Edit the text, with undo |
| report, storage | Write the report, and load and save |
| layout, page, view, dialogs, keys, app, main | The screen and the keys |

NOTES.md has the rules, and the questions that SPEC.md leaves open.
