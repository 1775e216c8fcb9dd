# Notes

## Open questions about the spec
None.

## Rules that must always hold
1. A listed abbreviation or a decimal point never ends my sentence.
2. I'm never warned about words that I'm quoting, in any form, and a quotation that's never closed hides nothing.
3. Where the house style's phrases overlap, in any form, I'm shown the longest.
4. A warning that I dismissed stays dismissed, with my reason, while its flagged words stay and wherever its sentence moves, and no other sentence's warning is hidden by it.
5. If I change the flagged words, the warning comes back.
6. Saving never loses my first draft, my text or someone else's changes to the file.
7. After any edit, I see just the warnings that I'd see on saving and opening the text again.
8. I'm offered only words that the house style spells out, in a form that the flagged word has.
9. A replacement changes only the flagged words and their article, and one undo restores the text and my reasons.
10. Rewrapping changes only the spacing, and only in that paragraph.
11. After rewrapping, one undo puts my lines back as they were.
12. Nothing that I type as text answers a question that would discard my work or overwrite someone else's.
13. When a reworded sentence is recognised, unchanged words that are flagged just once in it, before and after, keep my reason.
14. Writing the report changes no other file.

## Other rules
- A blank line, a Markdown heading, rule or list item ends a sentence. A single line break doesn't.
- No other layout ends a sentence, apart from a table's cells. "a." isn't a list's marker, so it's a sentence of its own. A wrapped line that starts with a marker is taken for a list item.
- A list's marker starts its line, after any spaces, and has a space or tab after it. It's -, *, + or •; a number of up to three digits, as "1.", "1)" or "(1)"; a letter from a to z, or a small Roman numeral up to xx, as "a)" or "(a)"; or a paragraph's number with its last stop, as "1.2." or "1.2.3.".
- A line that starts with `|`, after any spaces, is a table's row, and each cell is checked as a paragraph of its own. `\|` doesn't end a cell.
- A stop ends a sentence only before a space or the paragraph's end, and never in the middle of a quotation. After a closing mark or an ellipsis, a small letter carries the sentence on.
- A footnote's mark, `[1]` or `[^1]` with up to three digits, and a link's target in round brackets count as closing marks after a stop, alone or among others. Such a footnote's mark isn't a word, though one anywhere else is. `[text][ref]` isn't a link. Nor is a target a closing mark if it holds a stop before a space, a tab or a line break, so rewrapping never changes where a sentence ends.
- A listed abbreviation ends no sentence even where it really is last, as "etc." can be. It also matches in capitals, after a digit, and at each stop of "op. cit." by itself.
- A space in an abbreviation stands for any spacing, such as a no-break space or an indented new line. Its apostrophe may be straight or curly.
- Quoted words don't count towards a sentence's length, and a sentence that's all quotation is left out of the report's figures.
- A quotation is in double or single marks, straight or curly, and has to be closed. It may hold another, even in the same marks, or just a symbol, as '*' does. Lines that start with `>` are quotations too.
- A straight mark between a comma and a letter can open a quotation. One between a comma and a digit can't.
- A quotation in double marks that's open at a paragraph's end carries on if the next paragraph or list item starts with an opening double mark, and so on, provided that one of them closes it. Only spaces or a list's marker may come before that mark, so `*“` carries nothing on. If several are open, a closing mark ends the innermost. It can cross a rule, but not a block quote, and never runs into or out of a heading, even an underlined one, or a table. One in single marks has to close in its paragraph.
- At a paragraph's end, a quotation that an inch mark could have closed counts as closed, so "box 5" is never carried on. But one that opened with “ is still open, unless a ” follows that inch mark in the paragraph.
- A mark that could be a plural's apostrophe, as in parent(s)', or stand for feet or inches, closes a quotation only if no clearer one does. If there are several, it's the first, unless a later one in the same sentence has punctuation after it. So where the marks can't show which, as in `Tick 'my parents' benefits' here`, it's the shorter quotation.
- A hyphenated word, a number and a web address, even a short one such as gov.uk/pay, are each one word. A non-breaking hyphen matches a plain one. A list's marker, a heading's number such as "2.1." and a link's target aren't words.
- A phrase matches whole words, whatever their capitals and spacing, but not across a mark for emphasis or a link.
- A phrase whose first word is a listed verb's plain form is also marked with that word in each other form. A phrase that's listed outright wins over another's form with the same words, and between two such forms, the first phrase listed wins.
- The longest phrase is the one with most characters in the form that's used, and a tie goes to the one that starts first. Only phrases compete, so a passive or a long sentence is still marked where it overlaps one.
- Each suggestion's first word takes the flagged word's form. The plain form offers them all, and the others leave out any that doesn't start with a listed verb's plain form.
- A word that could be several forms offers each different result once, in the suggestions' order and then the forms'. If it could be the participle and ends a likely passive, open or dismissed, it's only the participle. The panel, Ctrl-R and the report offer the same.
- A replacement is all capitals if the flagged words have two or more letters, all capitals. Otherwise it takes their first capital.
- Ctrl-R makes "a" or "an" fit, if it's just before the flagged words in their sentence, with only spacing between. A capital "A" counts only as the sentence's first word, and an "a" after a slash, as in "p/a", never does. The article keeps its first capital, and "A" becomes "AN" before a replacement that's put in capitals.
- A suggestion keeps its own capitals in each form. Those in `[verbs]`, as in "OKed", are used only if the suggestion spells the plain form the same way.
- A suggestion's form and its article go by its first word, whatever marks come before that. A start in `[articles]` has to be one that a word could have, so `a one-` is allowed and `an £8` is a mistake.
- Ctrl-L rewraps the paragraph or list item on the cursor's line, and drops any selection. It fills each line up to 72 characters, and breaks only at spaces, tabs and line breaks. A letter with its accents is one character, and so is a tab in the first line's indent.
- Rewrapping never makes a line that would be taken for a list item, a heading, a rule, a table's row or a block quote, since that would end the sentence, against rules 1, 2 and 4. So a word such as "-", "12." or ">" takes the word before it down too, or stays on a line that's too long if there's no earlier break. The last word is treated as if more followed it, so "is 18." goes down together. A paragraph that starts with just "12." or "(a)" on a line keeps that break.
- After Ctrl-L, a cursor that was on the spacing between words, even just after a word, is at the start of the next one. That's so even if the paragraph was already wrapped. From spaces after the last word, it goes to that word's end.
- Prose with a line of `=` or `-` just under it is a heading, so it isn't rewrapped. Nor is a list item that has no words.
- A house style file replaces the built-in one. If it sets no limit, that's 25 words. A mistake in it stops the editor from starting, and its line is named.
- A reason can't be blank.
- A long sentence's flagged words are all of its words.
- Changing only the capitals, spacing, punctuation or symbols of flagged words doesn't bring their warning back, but changing a verb's form does. Putting changed words right hides it again.
- If the flagged words' first letter is deleted or typed over, and the rest stay, putting it back hides the warning again, whatever is typed in front. Deleting more of their start than that ends the dismissal, unless the whole sentence goes with it, or that's undone.
- Ctrl-V brings only the reasons that the sentence had when it was cut or copied, and only if the original has left the text. What it's pasted over is deleted, and passes no reasons on. A dismissal doesn't cover a copy of its sentence, even if the original is deleted afterwards.
- Where a listed abbreviation divides a sentence, each part that's selected whole takes its jargon and passive reasons along through Ctrl-X or Ctrl-C and Ctrl-V, as a sentence does. A long sentence's reason goes only with all of it, and a part isn't recognised in text from outside the editor.
- A deleted sentence's reasons are kept, even between sessions, and return if the same sentence is pasted from outside the editor, or put back by another program. Such text is known only by its words, so it's taken for the latest sentence with those words that was deleted. It has to be a whole sentence where it lands, and typing never brings a deleted sentence's reasons back.
- If another program rewords a sentence, or text from outside the editor is pasted over it, it keeps its reasons only if one new sentence clearly matches it, with more than half of their words in common.
- Identical sentences that are moved outside the editor each go with their section or paragraph, if that has kept all of its words. Otherwise they go by their order, or the latest one that was deleted is taken.
- If a sentence gains a copy, in another program or by a paste from outside, and just one of the two is under its old heading, that one keeps the reasons. A heading is known by its words, whatever its level, and may be underlined. If both are under it, the one that's directly under it wins, and then the one with more of its old headings above that. What comes before the first heading counts as a section too.
- A paragraph or list item of several sentences that moves whole takes its reasons along, even if a copy of one sentence stays behind. If all of its sentences are still under the old heading, it was copied, and they keep the reasons.
- The first draft is the text that the file held before this editor first saved it. While that's blank, any text that the file has when it's opened takes its place, or else the first text that's saved.
- The report checks the first draft against today's house style, and counts dismissed warnings apart from open ones.
- If another program has changed the text or the review file since it was opened, a save asks before it overwrites them.
- A save that can't write the text puts the review file back as it was.
- A power cut during a save keeps the text and the first draft, but needn't keep the reasons for words that the save was changing.
- A file that's opened through a link has its review and report beside the link, with a first draft and reasons of their own.
- No report is written if the text or the review file is a link to the report's name, either. A rescued copy whose report's name is a link has no report, and nothing is said about that.
- A file that isn't UTF-8, or whose review file is damaged, is refused and left alone.
- A save keeps a byte-order mark. If any line ended in CR LF, they all do afterwards.
- A new review file, report or rescued copy is no more readable to others than the text is, going by its mode and its group. An access control list isn't copied.
- Ctrl-C copies if there's a selection, closes a dialog, and otherwise quits as Ctrl-Q does, asking first about unsaved work.
- A review file from before lettered lists and footnotes were recognised keeps a long sentence's reason if only its marker or its footnotes have stopped being words. A sentence with those that had already been deleted isn't recognised if it's put back.
