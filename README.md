# Plain Language Editor

A full-screen terminal editor for public guidance. As you type, it marks long sentences, jargon and likely passives, and offers the house style's simpler phrases. You can dismiss a warning with a reason, which stays with its sentence. Each save also writes a report that compares the text with its first draft.

## Running it

    stet build
    tmp/main guide.txt
    tmp/main --style house-style.txt guide.txt

The file is plain text or Markdown, in UTF-8, and needn't exist yet. Without `--style`, the editor uses its built-in copy of [house-style.txt](house-style.txt). To make your own, copy that file, which explains its format. It has the sentence limit, the abbreviations, the phrases, the verbs, the exceptions for "a" and "an", and words that are or aren't to count as passives.

The margin shows L for a long sentence, J for jargon and P for a likely passive, and a small letter for a dismissed warning. The panel below the text gives the length of the sentence at the cursor, and explains the warning there.

| Key | What it does |
|-|-|
| Tab, Shift-Tab | Go to the next or previous open warning |
| Ctrl-R | Replace jargon with a simpler phrase, and make "a" or "an" fit it |
| Ctrl-D | Dismiss the warning with a reason, or restore it |
| Ctrl-E | Go to the next dismissed warning |
| Ctrl-L | Rewrap the paragraph or list item at the cursor, at 72 characters. Its first line keeps its indent and marker, and the others start under its first word |
| Ctrl-X, Ctrl-V | Cut the selection, or else the whole sentence, and paste it. This is how to move a sentence |
| Ctrl-Z, Ctrl-Y | Undo and redo |
| Ctrl-P | Preview the report |
| Ctrl-S, Ctrl-Q | Save, and quit |
| Ctrl-G or F1 | List these keys, and those for moving and selecting |

A save writes three files. Keep them together, and rename them together.

| File | What it has |
|-|-|
| guide.txt | The text, and nothing else |
| guide.txt.report.txt | Sentence lengths and warnings, in the first draft and now, with each open warning and each reason |
| guide.txt.review.json | The first draft and the dismissals, for the next session. Delete it to forget them, and start again from today's text |

If the terminal closes while there's unsaved work, that goes in guide.txt.rescued-1, or the next free number, which you can open like any other document. The editor points out each such copy when it starts, until you remove it.

## Verbs and articles in a house style

    [phrases]
    commence = start | begin
    [verbs]
    commence, commences, commencing, commenced
    start, starts, starting, started
    begin, begins, beginning, began, begun
    [articles]
    a use
    an hour

Each line of `[verbs]` gives a verb's plain, -s, -ing and past forms, and then its past participle if that's different. Each form is one word, and a plain form can only be listed once. A phrase that starts with a plain form is marked in every form, and its suggestions take the same one. So this style offers "starting" and "beginning" for "commencing". "commenced" could be two forms, so it gets "started", "began" and "begun", but "was commenced" doesn't get "began". List your suggestions' verbs too, since any other suggestion is only offered for the plain form. To give one form its own suggestions, list it as a phrase.

When Ctrl-R replaces words that come just after "a" or "an", it puts "an" before a, e, i, o or u, and otherwise "a". `[articles]` lists the exceptions. Each line has "a" or "an" and then how a word starts, so `a use` covers "used" and "useful". The longest start that matches wins, whatever its capitals, and a start can only be listed once.

## Limits that you could meet

Jargon:
- A noun that's spelled like a listed verb's form is taken for the verb, so "your purchases" is offered "buys". Other plurals still have to be listed as phrases.
- The article goes by spelling, and not by sound, so you get "an unit" unless the style lists `a unit`.
- A capital "A" is only an article at the start of a sentence. That leaves "Part A" alone, but also the one in "IT IS A TERMINATED CLAIM".
- Jargon that's always in capitals, such as "FAQ", gets a replacement in capitals.

Sentences:
- A listed abbreviation never ends a sentence, so the one after "etc." is measured with it. That goes for "MS." and "NO." too, since they match "Ms." and "No.". To move either part with its jargon and passive reasons, select it before you press Ctrl-X.
- A wrapped line that starts with "12.", "1.2." or "a)" is taken for a list item. "a.", "(A)" and "(xxi)" aren't markers, and a table's rows have to start with `|`.
- A footnote's mark has to be a number, as `[1]` and `[^1]` are, and a link's target has to be in round brackets. A stop before `[^note]` or `[ref]` ends nothing.

Rewrapping:
- A line break that you meant, as in an address, is lost too. So are those in a block of code, which is taken for prose. Ctrl-Z brings them back.
- Headings, tables and block quotes aren't rewrapped.
- No line is made to start with a word such as "-", "12." or ">" if that would end the paragraph. The line before is broken sooner, or passes 72 characters if it has nowhere else to break.

Quotations:
- Only double marks carry a quotation on, and each paragraph has to start with one. If you leave a quotation open by mistake, and the next paragraph starts with one that's closed, the warnings in between are hidden.
- An apostrophe can be taken for a closing mark. Warnings are hidden between the first mark and the last in `'benefits' and the parents', carers' consent`, and in `Budget '24 and claimants' rights`. In `'my parents' benefits'`, the quotation ends early, as one in straight marks can at the inch mark in `5"`.

Reasons:
- Changing any word of a long sentence brings its warning back.
- You can retype the first letter of dismissed words, but deleting more of their start than that loses the reason. Ctrl-Z brings it back.
- A copy of a sentence has no reasons, so move a sentence by cutting it.
- A sentence that's reworded in another program keeps its reasons if over half of its words match. So "You must purchase a ticket" keeps the one for "You must purchase a licence".
- One of two identical sentences can get the other's reason, if another program both moves and rewords its section and its paragraph, or if one is cut there and the other is deleted before the paste.

Files:
- A file that's opened through a link has a first draft and reasons of its own.
- A power cut during a save can lose the reasons for any words that the save was changing.

## What's proved

Each item says where its proof stops. The proofs are about calls that return, so they don't rule out a crash.

- **The warnings are up to date.** After any edit or undo, a document has just the sentences and warnings that checking it afresh would give, even where a quotation runs over several paragraphs. So the next five items hold for a whole text. That the warnings are listed in order and only once, and how they're drawn, are only tested.
- **Paragraphs.** All of the prose, headings, list items and tables' cells are checked, and no line that starts with `>` is. A line that starts with `|` is split at just the bars that have no `\` in front. Telling headings, list items, rules, blank lines, and indented rows and block quotes from prose is only tested.
- **Sentences.** Only spaces are left out of a paragraph's sentences. One that ends before its paragraph does ends at a stop, which is never a decimal point or the last stop of a listed abbreviation, however that's spaced. Any other single stop between a word and a plain space does end one, outside a quotation, unless it looks like an abbreviation's, as in "MS." when "Ms." is listed. What happens after an ellipsis, a closing mark, a footnote's mark or a link's target, or before a line break, is only tested, and so is a stop in the middle of an abbreviation such as "op. cit.".
- **Quotations.** No jargon or passive warning covers any part of a quotation that was found. Within a paragraph, all that's between a “ and its own ” is found, even with other quotations inside, unless it holds a straight `"`. Nothing is taken as quoted unless there's an opening mark before it and a closing mark after it, and single marks have to be in its own paragraph. Which paragraphs a quotation runs over, and which straight or single marks make a pair, are only tested, on texts that are built from known quotations. That pairing is a guess, and a wrong one hides the warnings between the marks.
- **Long sentences.** A sentence's length is the number of its words that don't start in a quotation, and it's marked long just when that passes the limit. Words have no spaces, and leave out no letter or digit except in a link's target, or in a footnote's mark after a stop. Which punctuation joins two words into one, and what counts as a letter outside ASCII, are only tested.
- **Phrases.** Each form of a listed phrase counts as a phrase here. Wherever a sentence has a phrase's first word, and spells out the phrase from there in whole, unquoted words, a warning overlaps it for a phrase that's at least as long. Nothing else is marked as jargon, and no two such warnings overlap. A phrase that's listed outright is never displaced by another's form. Who wins a tie, spelling a phrase in a form, and reading the house style file are only tested.
- **Suggestions.** The house style offers just a phrase's own suggestions, in the forms that the flagged words could be, and each result once. A word that could be the participle, and was found to end a passive, has only that form. Only tested are finding that passive, spelling a suggestion in a form, the order, and which of two phrases gets a form that they share.
- **Replacing.** Apart from the flagged words, a replacement can only change the "n" of an "a" or "an" that's just before them, with only spacing between. One undo then restores the text and the dismissals. Only tested are that the "a" is a whole word and an article, which one fits, and the capitals.
- **Rewrapping.** It changes only the spaces, tabs and line breaks in the paragraph or list item on the cursor's line, and never joins or splits a word. Each dismissal stays with its first letter. One undo restores the text and the dismissals, and if the text is unchanged there's nothing new to save or undo. Only tested are where the lines break, their indent, the cursor, that an underlined heading is left alone, and that the text has the same paragraphs, sentences and warnings afterwards.
- **Moving a sentence.** If whole sentences are cut and pasted, each of their warnings that still flags the same words is dismissed afterwards just if it was before, and for the same reason. That holds whatever was done before the cut, and whatever is deleted between the cut and the paste. The one exception is a one-letter warning that's last in what's pasted, which could complete dismissed words after it. Where an abbreviation divides a sentence, a part that's cut and pasted keeps its jargon and passive reasons, though finding the parts is only tested. No edit alters the dismissals outside the text that it replaces, apart from one whose first letter is being retyped, and dismissing one warning doesn't affect another. Only tested are the keys and clipboard that ask for the cut and the paste, typing between the two, copies, undo, and recognising text that comes from outside the editor.
- **Changing the words.** After an edit that leaves its first letter, and doesn't come between that and the second, a dismissed warning keeps its reason if it flags the same words, and comes back if it doesn't. Words are compared letter by letter, apart from capitals. Only tested are matching capitals outside ASCII, and retyping the first letter, which includes keeping track of the words that are waiting for one.
- **Saving.** A save that succeeds has written the text, and before that the review file with the dismissals. It never alters a first draft that it has loaded or saved with any text, and replaces either file only through a check that it still holds what the editor last saw. Another program that writes in the instant after that check can still lose its change. The files' names, encoding and permissions, reading them back, and undoing a save that fails halfway are only tested.

Everything else is only tested, including passives, the report, the screen, opening an earlier version's review file, and saves that meet a power cut, a full disk or another editor. Passives are a guess from word lists, so some are missed and some adjectives are marked. test/session.py types into the built program, with texts of up to 200,000 words.

## The code

| In src/ | What it does |
|-|-|
| words, paragraphs, quotes, long_quotes, sentences | Take a text apart |
| style, verbs, phrases, passives, findings | Check it against the house style |
| dismissals, first_letters, passages, pairing | Keep each reason with its sentence |
| span, change, document, articles, editor | Edit the text, with undo |
| wrapping, respacing | Rewrap a paragraph |
| report, storage | Write the report, and load and save |
| layout, page, view, dialogs, keys, app, main | The screen and the keys |
| proofs/ | State the rules for a whole text (findings) and across edits (document), with the lemmas that they need |

NOTES.md has the rules, and any questions that are still open.
