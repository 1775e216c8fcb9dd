# Plain Language Editor

This is a full-screen terminal editor for people who rewrite public guidance so that anyone can follow it. As you type, it marks long sentences, jargon and likely passives, and offers simpler phrases from a house style. If a warning doesn't apply, you can dismiss it with a reason, which stays with its sentence. Each save also writes a report that compares the text with its first draft.

## A first session

In this folder, build the editor, make a short text and open it:

    stet build
    echo 'You must obtain a licence. Your form is checked by the council.' > guide.txt
    tmp/main guide.txt

The editor marks "obtain" as jargon, and "is checked" as a likely passive.

1. Press Tab to go to "obtain", and Ctrl-R to replace it with "get".
2. Press Tab to go to "is checked", and Ctrl-D to dismiss its warning.
3. Type the reason, `The form matters most here`, and press Enter.
4. Press Ctrl-S to save, and Ctrl-Q to quit.

guide.txt now says "You must get a licence. Your form is checked by the council." The report is in guide.txt.report.txt. It compares the sentences' lengths in the two drafts, and ends like this. The three columns are the first draft, the text now, and the change.

    Open warnings
      Long sentence               0    0       0
      Jargon                      1    0      -1
      Likely passive              1    0      -1
    Dismissed warnings            0    1      +1

    Each sentence's length
    First draft: 5, 7
    Now: 5, 7

    Open warnings
    None.

    Dismissed warnings
    Line 1: Likely passive: “is checked”
      Sentence: Your form is checked by the council.
      Reason: The form matters most here

## How far you can rely on it

Some of the editor's rules are proved, which means that the compiler has checked them for every text. Among them are these:

- The warnings are up to date after every edit.
- A decimal point or a listed abbreviation's last stop never splits a sentence.
- Where the house style's phrases overlap, the longest is marked.
- If you cut and paste what the editor sees as a whole sentence, the same flagged words keep their reasons.
- A save never alters a first draft that has any text.

Other jobs are only tested, on examples and on generated texts. They include spotting passives, finding most quotations, keeping reasons through an edit in another program, the report and the screen. [What's proved](#whats-proved) says where each proof stops, and [Limits that you could meet](#limits-that-you-could-meet) lists what's known to go wrong.

## The screen and the keys

The file is plain text or Markdown, in UTF-8, and needn't exist yet. Quoted words get no warnings and don't count towards a sentence's length. A line that starts with `>` is a quotation too.

The margin shows L for a long sentence, J for jargon and P for a likely passive, and a small letter for a dismissed warning. The panel below the text gives the length of the sentence at the cursor, and explains the warning there.

| Key | What it does |
|-|-|
| Tab, Shift-Tab | Go to the next or previous open warning |
| Ctrl-R | Replace jargon with a simpler phrase, and make "a" or "an" fit it |
| Ctrl-D | Dismiss the warning with a reason, or restore it |
| Ctrl-E | Go to the next dismissed warning |
| Ctrl-L | Rewrap the paragraph or list item at the cursor, at 72 characters. Its first line keeps its indent and marker, and the others start under its first word |
| Ctrl-X, Ctrl-V | Cut the selection, or else the whole sentence, and paste it. This is how to move a sentence |
| Ctrl-Z, Ctrl-Y | Undo and redo |
| Ctrl-P | Preview the report |
| Ctrl-S, Ctrl-Q | Save, and quit |
| Ctrl-G or F1 | List these keys, and those for moving and selecting |

If you quit with unsaved work, you're asked about it: Ctrl-S saves and quits, and Ctrl-N discards it and quits. If someone else has changed the file, a save asks first, and Ctrl-O overwrites their changes. Esc, Ctrl-C or Ctrl-Z closes either question. Letters, Enter and pastes do nothing while it's open.

## The files that it saves

A save writes three files. Keep them together, and rename them together.

| File | What it has |
|-|-|
| guide.txt | The text, and nothing else |
| guide.txt.report.txt | Sentence lengths and warnings, in the first draft and now, with each open warning and each reason |
| guide.txt.review.json | The first draft and the dismissals, for the next session. Delete it to forget them, and start again from today's text |

If the report's name is a symbolic link, even to nothing, a save writes the other two files and leaves the link alone. The editor tells you so, and stays open if you were quitting.

If the terminal closes while there's unsaved work, that goes in guide.txt.rescued-1, or the next free number, which you can open like any other document. The editor points out each such copy when it starts, until you remove it.

## Using your own house style

    tmp/main --style our-style.txt guide.txt

Without `--style`, the editor uses its built-in copy of [house-style.txt](house-style.txt). To make your own, copy that file, which explains its format. It has the sentence limit, the abbreviations, the phrases, the verbs, the exceptions for "a" and "an", and words that are or aren't to count as passives.

Verbs and articles are listed like this:

    [phrases]
    commence = start | begin
    [verbs]
    commence, commences, commencing, commenced
    start, starts, starting, started
    begin, begins, beginning, began, begun
    [articles]
    a use
    an hour

Each line of `[verbs]` gives a verb's plain, -s, -ing and past forms, and then its past participle if that's different. Each form is one word, and a plain form can only be listed once. A phrase that starts with a plain form is marked in every form, and its suggestions take the same one. So this style offers "starting" and "beginning" for "commencing". "commenced" could be two forms, so it gets "started", "began" and "begun", but "was commenced" doesn't get "began". List your suggestions' verbs too, since any other suggestion is only offered for the plain form. To give one form its own suggestions, list it as a phrase.

When Ctrl-R replaces words that come just after "a" or "an", it puts "an" before a, e, i, o or u, and otherwise "a". `[articles]` lists the exceptions. Each line has "a" or "an" and then how a word starts, so `a use` covers "used" and "useful". The longest start that matches wins, whatever its capitals, and a start can only be listed once.

## Limits that you could meet

### Jargon and Ctrl-R
- **Nouns.** One that's spelled like a listed verb's form is taken for the verb, so "your purchases" is offered "buys". Other plurals have to be listed as phrases.
- **"A" or "an".** The article goes by spelling, so you get "an unit" unless the style lists `a unit`. It's missed before emphasis, so you get `a **ended** claim`.
- **A capital "A".** It's only an article at the start of a sentence. That leaves "Part A" alone, but also the one in "IT IS A TERMINATED CLAIM".
- **Capitals.** Jargon that's always in capitals, such as "FAQ", gets a replacement in capitals. A name passes its capital on, so "P45" becomes "Leaving form" in mid-sentence.
- **Links.** Ctrl-R can break a web address that has brackets in it, `[text][submit]` or `[a]: /forms/submit`, since parts of those are checked as prose.
- **A last stop.** Replacing a phrase that ends in one, such as "etc.", can leave its sentence without a stop.

### House styles
- **Slips are misread.** `obtain: get`, two phrases before one `=`, `e.g. i.e.` on one line and a comment after an entry are all accepted, but don't do what you meant.
- **Short abbreviations.** Listing `p.` catches "50p." too, which then ends no sentence.

### Sentences
- **Abbreviations.** A listed one never ends a sentence, so the sentence after "etc." is measured with it. That goes for "MS." and "NO." too, since they match "Ms." and "No.". To move either part with its jargon and passive reasons, select it before you press Ctrl-X.
- **Other endings.** No sentence ends at "…", or at a stop before "¹", `[^note]` or `[ref]`. A footnote's mark has to be a number, as `[1]` and `[^1]` are, and a link's target has to be in round brackets.
- **Lists and tables.** A wrapped line that starts with "12.", "1.2." or "a)" is taken for a list item. "a.", "(A)" and "(xxi)" aren't markers, and a table's rows have to start with `|`.

### Quotations
Warnings are hidden by mistake in these cases:
- **An unclosed quotation** hides them if something like `".pdf"` follows, or if the next paragraph starts with a quotation that's closed.
- **An apostrophe or an inch mark** can be taken for a closing mark, even several sentences later. Warnings are hidden between the first mark and the last in `'benefits' and the parents', carers' consent`, and in `Budget '24 and claimants' rights`.

Quoted words are marked by mistake in these:
- **The opening mark is missed** in `". . .`, `…"`, `<br>"`, `,"£5` and `‘60s`. «» and „“ aren't known as quotation marks.
- **The quotation ends early** in `'my parents' benefits'`, as one in straight marks can at the inch mark in `5"`.
- **It has several paragraphs, or holds a list.** Only double marks carry a quotation on, and each paragraph or item has to start with one.
- **A block quote** isn't seen after `- >`, or on a later line that has no `>`.

### Rewrapping, cutting and pasting
- **Ctrl-L joins whatever it takes for prose.** That includes an address, a block of code, lines of `[1]: https://…`, an "a." or "2.1" list, a table without leading bars, `##Heading` and a quotation after `- >`. Ctrl-Z brings the line breaks back.
- **Headings, tables and block quotes** aren't rewrapped.
- **A line can be short, or pass 72 characters.** Ctrl-L avoids starting a line with a word such as "-", "12." or ">" if that would end the paragraph, at once or when you type on after its last word. The line before is broken sooner, or runs over if it has nowhere else to break. But "18." can still be left alone before a very long word.
- **Cutting a sentence that fills a line** leaves a blank line, which splits its paragraph.
- **A pasted tab** jumps to the next warning on a terminal that doesn't announce pastes, and the rest of the paste lands there.

### Reasons, as you edit here
- **Long sentences.** Changing any word of one brings its warning back. Changing a symbol doesn't, as from "£50" to "50%".
- **Retyping.** You can retype the first letter of dismissed words, but deleting more of their start than that loses the reason. Ctrl-Z brings it back.
- **Moving.** A copy of a sentence has no reasons, so move a sentence by cutting it. A reason is lost if you move just its clause, or if its sentence is pasted against a stop and then moved again.

### Reasons, after an edit in another program
A paste over the text from outside the editor is treated in the same way.

- **A reworded sentence** keeps its reasons if over half of its words match, whatever it now means. So "You must purchase a ticket" keeps the one for "You must purchase a licence". If sentences differ only by a year, moving the years on passes one's reason to another.
- **Words that are flagged more than once** in a reworded sentence can lose a jargon or passive reason, or get the wrong one. If they're flagged just once, before and after, it stays wherever they go.
- **A reason is lost** if a title is split from its short sentence, if that sentence is joined to a longer one, or if two identical sentences are reworded alike.
- **If a sentence gains a copy,** the one under its old heading keeps the reasons. But a paragraph of several sentences that moves whole takes its reasons along.
- **Identical sentences** can get each other's reasons:
  - if a sentence gains a copy, and both are under its old heading or one with the same words, or neither is, as when the heading is reworded too
  - if one is copied and another is deleted, so that there are no more of them than before. Likewise, an exact copy takes the reasons if the original is reworded
  - if one's section and paragraph are both moved and reworded, or they're in the same list or table and that's reordered or loses one of them
  - if they're deleted and then put back in a later edit, or one is cut in another program and the other is deleted before the paste.

### Files
- **Privacy.** Making a text private after its first save leaves its review file and report readable, and both quote it.
- **A renamed folder.** Saving fails if the folder is renamed while the editor is open, and there's no way to save anywhere else.
- **Line endings.** CR alone isn't one, in a text or in a house style.
- **Names and links.** A file that's opened through a link has a first draft and reasons of its own. A new file with a deleted one's name takes its first draft, unless you delete the review file too.
- **A power cut** during a save can lose the reasons for any words that the save was changing.

## What's proved

Three gaps apply to everything below. The proofs don't rule out a crash. That each key asks for the right action is only tested. So is what counts as a letter or a capital outside ASCII.

### Keeping the warnings up to date
- **Proved:** After any edit or undo, you have just the sentences and warnings that checking the whole text afresh would give.
- **Only tested:** They're listed in order, and only once.

### Paragraphs
- **Proved:** All prose, headings, list items and tables' cells are checked, and no line that starts with `>` is. A line that starts with `|` is split into cells at each bar but `\|`.
- **Only tested:** Recognising any other kind of line, and where a list's marker or a heading's number ends.

### Where sentences end
- **Proved:** A decimal point or a listed abbreviation's last stop never splits a sentence. Any other single stop between a word and a plain space ends one, outside a quotation. A paragraph is split only at stops, and only its spaces are left out.
- **Only tested:** An ellipsis, the middle stop of "op. cit.", and a stop before a closing mark, a footnote's mark, a link's target or a line break.

### Quoted words
- **Proved:**
  - No jargon or passive warning covers any part of a quotation that was found.
  - Within a paragraph, all that's between a “ and its own ” is found, unless it holds a straight `"`.
  - Nothing is taken as quoted without some opening mark before it and some closing mark after it, in the same paragraph if they're single.
- **Only tested:** Finding any other quotation. So is that a quotation, even a curly one, stops at its own closing mark, and that an unclosed one hides nothing. A wrong guess hides the warnings between the marks.

### Long sentences
- **Proved:** A sentence is marked long just when its unquoted words pass the limit. A word has no spaces, and every letter and digit is in one, except in a link's target or a footnote's mark after a stop.
- **Only tested:** Which punctuation joins two words into one.

### Phrases
- **Proved:**
  - Wherever a sentence has a listed phrase, in any form and in whole, unquoted words, it's marked, or else an overlapping phrase that's at least as long is.
  - Nothing else is marked as jargon, and no two such warnings overlap.
  - A phrase that's listed outright wins over another's form with the same words.
- **Only tested:** Other ties, how each form is spelled, and reading the house style file.

### Suggestions
- **Proved:** The house style gives just a phrase's own suggestions, each once, in the forms that the flagged words could be. A participle that was found to end a passive gets only participles.
- **Only tested:** Finding that passive, how each form is spelled, and the order.

### Replacing
- **Proved:** A replacement changes only the flagged words, and the "n" of an "a" or "an" just before them. One undo restores the text and the reasons.
- **Only tested:** That the new words are your chosen suggestion with the right capitals, that the "a" really is an article, and which article fits.

### Rewrapping
- **Proved:**
  - It changes only the spacing in the paragraph or list item at the cursor, and never joins or splits a word.
  - Each reason stays with its first word.
  - One undo restores the text and the reasons. If the text is unchanged, there's nothing new to save or undo.
- **Only tested:** Where the lines break, their indent, the cursor, that an underlined heading is left alone, and that the paragraphs, sentences and warnings stay the same.

### Moving a sentence
This covers only what the editor sees as a sentence, so not one that's joined to the last with no space, as in `Go now.Obtain it.`

- **Proved:**
  - If you cut and paste whole sentences, each warning that flags the same words keeps its reason, even if you delete something in between.
  - An open one stays open, unless it's a single letter that's last in what's pasted.
  - Where an abbreviation divides a sentence, each part keeps its jargon and passive reasons.
- **Only tested:** Finding those parts, copying, and typing or undoing between the cut and the paste.

### Changing the words
- **Proved:**
  - After an edit, a dismissed warning keeps its reason if it flags the same words, and comes back if it doesn't. Capitals don't count, and nor do the punctuation and symbols between words.
  - Reasons outside the edit stay with their words, and dismissing one warning doesn't affect another.
- **Only tested:** An edit that removes the flagged words' first letter, or comes just after it, and putting that right. So is keeping reasons through an edit in another program or a paste from outside the editor.

### Saving
- **Proved:**
  - A save that succeeds has written the review file first, then the text, and only then turned to the report.
  - Once any text has been opened or saved, the first draft isn't blank. A save never alters a first draft that has any text.
  - The text and the review file are replaced only after a check that they still hold what the editor last saw. A change in the instant after that check can be lost.
  - The report is replaced without asking, but only after a check for a symbolic link has found none. A link that's made in the instant after that can be followed.
- **Only tested:** Choosing the first draft's text, that the right names are checked, that the right bytes go to the right files and read back, their permissions, asking you before overwriting someone's changes, and undoing a save that fails halfway.

### Everything else
The rest is only tested, including passives, the report, the screen, that typing answers no question, opening an earlier version's review file, and saves that meet a power cut, a full disk or another editor. Passives are a guess from word lists, so some are missed and some adjectives are marked. test/session.py types into the built program, with texts of up to 200,000 words.

## The code

| In src/ | What it does |
|-|-|
| lines, words, paragraphs, sentences | Take a text apart |
| quotes, quote_marks, nesting, long_quotes | Find its quotations |
| style, verbs, phrases, passives, findings | Check it against the house style |
| dismissals, dismissals/ | Keep each reason with its words, through edits, deletions and the clipboard |
| passages, divisions, pairing, headings, rewording | Work out which sentence became which, after an edit from outside. Start at `pairing.pair` |
| span, change, document, articles, editor | Edit the text, with undo |
| wrapping, respacing | Rewrap a paragraph |
| report, storage, reviews | Write the report, load and save, and upgrade an old review file |
| layout, page, view, dialogs, keys, app, main | Draw the screen and handle the keys |
| proofs/ | State the rules for a whole text (findings) and across edits (document), with the lemmas that the proofs need |

Each .tests file is beside the code that it tests. suggestions.tests and replacing.tests span several modules, and helpers.tests and keystrokes.tests have what the tests share. To check a change, run `stet prove --thorough` and then `stet test --thorough --scripts`.

[NOTES.md](NOTES.md) has the rules, and any questions that are still open.
