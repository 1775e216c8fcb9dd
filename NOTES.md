# Notes

## Open questions about the spec
- **What does "longest match" measure?** We count the phrase's characters, and a tie goes to the phrase that starts first. Only phrases compete, so a passive or a long sentence is still marked where it overlaps one.
- **Do quoted words count towards a sentence's length?** We assume not, since quoted material is exempt. A sentence that's all quotation is left out of the report's figures.
- **What are the "flagged words" of a long sentence?** We take all of its words, so changing any of them brings that warning back.
- **What is the "first draft"?** We take the text that the file held when it was first opened. If that was blank, it's the first text that was saved.
- **What if a listed abbreviation really is last in its sentence,** as "etc." can be? The spec says never, so the sentence runs on to the next stop or the end of the paragraph.

## Rules that must always hold
1. A listed abbreviation or a decimal point never ends my sentence.
2. I'm never warned about words that I'm quoting.
3. Where the house style's phrases overlap, I'm shown the longest.
4. A warning that I dismissed stays dismissed, with my reason, wherever its sentence moves, and no other sentence's warning is hidden by it.
5. If I change the flagged words, the warning comes back.
6. Saving never loses my first draft, my text or someone else's changes to the file.
