# Notes

## Open questions about the spec
None.

## Rules that must always hold
1. A listed abbreviation or a decimal point never ends my sentence.
2. I'm never warned about words that I'm quoting, in any form, and a quotation that's never closed hides nothing.
3. Where the house style's phrases overlap, in any form, I'm shown the longest.
4. A warning that I dismissed stays dismissed, with my reason, while its flagged words stay and wherever its sentence moves, and no other sentence's warning is hidden by it. When a reworded sentence is recognised, unchanged words that are flagged just once in it, before and after, keep my reason.
5. If I change the flagged words, the warning comes back.
6. Saving never loses my first draft, my text or someone else's changes to the file, and writing the report changes no other file.
7. After any edit, I see just the warnings that I'd see on saving and opening the text again.
8. I'm offered only words that the house style spells out, in a form that the flagged word has.
9. A replacement changes only the flagged words and their article.
10. Rewrapping changes only the spacing, and only in that paragraph.
11. After a replacement or a rewrap, one undo restores my text, its lines and my reasons.
12. Nothing that I type as text answers a question that would discard my work or overwrite someone else's.

## Other rules
These are the ones that neither SPEC.md nor README.md gives.

### Sentences and words
- A blank line, a Markdown heading, a rule, a list item or the edge of a table's cell ends a sentence. A single line break doesn't. Prose with a line of `=` or `-` just under it is a heading, and a table's row may have spaces before its first `|`.
- A list's marker starts its line, after any spaces, and has a space or tab after it. It's -, *, + or •; a number of up to three digits, as "1.", "1)" or "(1)"; a letter from a to z, or a small Roman numeral up to xx, as "a)" or "(a)"; or a paragraph's number with its last stop, as "1.2." or "1.2.3.".
- A stop ends a sentence only before a space or the paragraph's end, and never in the middle of a quotation. After a closing mark or an ellipsis, a small letter carries the sentence on.
- A footnote's mark of up to three digits and a link's target count as closing marks after a stop, alone or among others. A target doesn't if it holds a stop before a space, a tab or a line break, so rewrapping never changes where a sentence ends.
- A listed abbreviation also matches after a digit, and at each stop of "op. cit." by itself. A space in it stands for any spacing, such as a no-break space or an indented new line. Its apostrophe may be straight or curly.
- A hyphenated word, a number and a web address, even a short one such as gov.uk/pay, are each one word. A non-breaking hyphen matches a plain one. A list's marker, a heading's number such as "2.1." and a link's target aren't words. Nor is a footnote's mark after a stop, though one anywhere else is.

### Quotations
- A quotation is in double or single marks, straight or curly. It may hold another, even in the same marks, or just a symbol, as '*' does.
- A straight mark between a comma and a letter can open a quotation. One between a comma and a digit can't.
- A quotation that's carried on can run through list items as well as paragraphs. Only spaces or a list's marker may come before each one's opening mark, so `*“` carries nothing on. If several are open, a closing mark ends the innermost. It can cross a rule, but not a block quote, and never runs into or out of a heading or a table.
- A mark that could be a plural's apostrophe, as in parent(s)', or stand for feet or inches, closes a quotation only if no clearer one does. If there are several, it's the first, unless a later one in the same sentence has punctuation after it.
- At a paragraph's end, a quotation that an inch mark could have closed counts as closed, so "box 5" is never carried on. But one that opened with “ is still open, unless a ” follows that inch mark in the paragraph.

### Jargon and the house style
- A house style file that sets no limit has one of 25 words. A mistake that's found in it stops the editor from starting, and its line is named.
- A phrase matches whatever its capitals and spacing, but not across a mark for emphasis or a link. If two phrases have a form with the same words, the first that's listed wins.
- The longest phrase is the one with most characters in the form that's used, and a tie goes to the one that starts first. Only phrases compete, so a passive or a long sentence is still marked where it overlaps one.
- A word that could be several forms offers its results in the suggestions' order, and then the forms'. A passive that it ends makes it the participle, even if that passive is dismissed. The panel, Ctrl-R and the report offer the same.
- A suggestion's form and its article go by its first word, whatever marks come before that. A start in `[articles]` has to be one that a word could have, so `a one-` is allowed and `an £8` is a mistake.
- A suggestion keeps its own capitals in each form. Those in `[verbs]`, as in "OKed", are used only if the suggestion spells the plain form the same way. A replacement is all capitals if the flagged words have two or more letters, all capitals. Otherwise it takes their first capital.
- Ctrl-R changes an article only in the flagged words' own sentence, with only spacing between them, and an "a" after a slash, as in "p/a", isn't one. The article keeps its first capital, and "A" becomes "AN" before a replacement that's put in capitals.

### Rewrapping
- Ctrl-L fills each line as far as it can, and breaks only at spaces, tabs and line breaks. A letter with its accents is one character, and so is a tab in the first line's indent. A list item that has no words isn't rewrapped.
- It never makes a line that would be taken for a list item, a heading, a rule, a table's row or a block quote, since that would end the sentence, against rules 1, 2 and 4. So a paragraph that starts with just "12." or "(a)" on a line keeps that break.
- It drops any selection. A cursor that was on the spacing between words, even just after a word, goes to the start of the next one, even if the paragraph was already wrapped. From spaces after the last word, it goes to that word's end.

### Reasons
- A reason can't be blank.
- Changing a verb's form brings its warning back. Putting changed words right hides it again.
- If the flagged words' first letter is deleted or typed over, putting it back hides the warning again, whatever is typed in front.
- Ctrl-V brings only the reasons that the sentence had when it was cut or copied, and only if the original has left the text. What it's pasted over is deleted, and passes no reasons on. A copy that has been pasted doesn't gain them if the original is deleted afterwards.
- Where a listed abbreviation divides a sentence, a part that's selected whole is cut or copied as a sentence is. But a long sentence's reason goes only with all of it, and a part isn't recognised in text from outside the editor.
- A deleted sentence's reasons are kept, even between sessions, and return if the same sentence is pasted from outside the editor, or put back by another program. It has to be a whole sentence where it lands, and typing never brings them back.
- A sentence that's reworded outside the editor keeps its reasons only if one new sentence clearly matches it.
- After an edit in another program or a paste from outside, identical sentences are told apart by the first of these that applies:
  1. Each goes with its section or paragraph, if that has kept all of its words, and a list item counts as a paragraph. But if all of its sentences are still under their old heading, it was copied, and they keep the reasons.
  2. If a sentence has gained a copy, the one under its old heading keeps them. If both are under it, the one that's directly under it wins, and then the one with more of its old headings above that. A heading is known by its words, whatever its level, and what comes before the first counts as a section too.
  3. They go by their order.
  4. One that's new is taken for the latest with those words that was deleted.

### Files, the report and keys
- The first draft is the text that the file held before this editor first saved it. While that's blank, any text that the file has when it's opened takes its place, or else the first text that's saved.
- The report checks the first draft against today's house style, and counts dismissed warnings apart from open ones. A sentence that's all quotation is left out of its figures.
- A save asks before it overwrites another program's changes to the review file, as it does for the text. If it can't write the text, it puts the review file back as it was. A power cut during a save keeps the text and the first draft.
- A save keeps a byte-order mark. If any line ended in CR LF, they all do afterwards.
- A file that's opened through a link has its review and report beside the link. No report is written if the text or the review file is a link to the report's name. A rescued copy whose report's name is a link has no report, and nothing is said about that.
- A new review file, report or rescued copy is no more readable to others than the text is, going by its mode and its group. An access control list isn't copied.
- A file that isn't UTF-8, or whose review file is damaged, is refused and left alone.
- A review file from before lettered lists and footnotes were recognised keeps a long sentence's reason if only its marker or its footnotes have stopped being words. A sentence with those that had already been deleted isn't recognised if it's put back.
- Ctrl-C copies if there's a selection, closes a dialog, and otherwise quits as Ctrl-Q does.
