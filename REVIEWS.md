# Reviews

## 2027-01-07, at 48c9ec7

I drove the built program on a terminal. I tried quotations, abbreviations, overlaps and replacements; moving, copying and undoing; edits in another program; two editors, signals, links and files cut short; tiny screens, a 20 MB paste and texts of 190,000 words. 3,000 random rewraps kept their words, sentences and warnings, and the 1,000 plain ones matched an independent wrapper. 800 random sessions all undid to their first text. Nothing crashed or hung. I didn't try a power cut or a full disk.

### Bugs, worst first

All use the built-in style. "Elsewhere" means to save and quit, edit the file in another program, and open it again.

1. **Rewording elsewhere loses a reason whose words haven't changed.** Dismiss "notify" in `You must notify us if you move to a new home.` Elsewhere, make it `If you move to a new home, you must notify us.` It should stay dismissed, by rule 4 and README.md's "keeps its reasons if over half of its words match". The warning comes back, and the next save erases the reason from the review file. The warning also comes back if `You must apply in order to get a licence.` gains "in writing" after "apply", elsewhere or by a paste from outside, or if `Your form is checked by the council.` gains "is free and" after "form".
2. **Rewording elsewhere gives a reason to the wrong words.** Dismiss only the first "notify" in `You must notify the council and notify your landlord today.`, and elsewhere delete "notify the council and". The warning that's left was never dismissed, so it should be open. It's hidden, with the other's reason.
3. **Moving a sentence twice can lose its reason.** Dismiss "Obtain" in `Obtain it. Go now.` Press Ctrl-X, Ctrl-End and Ctrl-V, which pastes it against the last stop. Select what was pasted, with Shift-Left 11 times, and press Ctrl-X, Ctrl-Home and Ctrl-V. The text is as it began, so the warning should be dismissed, by SPEC.md and rule 4. It's open, and a save erases the reason. A long sentence's goes too. With a space typed before the first paste, it's kept.
4. **One list item's reason hides another's warning.** Dismiss only the first "purchase" in

       - You must purchase a licence. Rods cost £5.
       - You must purchase a licence. Boats cost £9.

   Elsewhere, swap the lines, or delete the first. The boats' warning should stay open, by rule 4, and it does if the items are paragraphs. README.md's limit on identical sentences needs a rewording. The boats' warning is hidden with the rods' reason, and after the swap the rods' is open.
5. **A quotation that's never closed hides warnings.** `He said “you must obtain a form. We will notify you. Send a ".pdf" file.` should have three sentences, with "obtain" and "notify" marked, by rule 2. It's one sentence with no warnings. The same goes for a straight opening mark, and for `"*"`, but not for `"pdf"`.
6. **Some quotations in straight marks are warned about.** `The Act says ". . . you must obtain a licence".` should be one sentence with no warnings, by SPEC.md, as it is with curly marks or "...". It's two, and "obtain" is marked. Quoted words are also marked in `"x","submit","y"`, `It says…"you must obtain it".` and `| Law<br>"You must obtain a licence" |`.

### For the owner to decide

These follow from a stated limit or could be meant, but each could hurt a user.

Files:
- The report is written through a link, without asking. If guide.txt.report.txt links to another file, even in another folder or guide.txt itself, a save replaces that file with the report.
- If a file is saved blank, filled in elsewhere and then edited here, the edited text becomes the first draft, and the original is kept nowhere. A new file with a deleted one's name takes the old first draft.
- Making the text private after its first save leaves the review file readable by all, and later saves put the new text in it.
- A file that's opened through a link doesn't have the reasons that were given under its own name.

Text:
- Ctrl-L runs together whatever it takes for prose: an address, a block of code, an "a." or "2.1" list, a table without leading bars, `##Heading` and its next line, and definitions such as `[1]: https://…` or `[^1]: …`. It also rewraps a block quote in a list item, `- > …`.
- Ctrl-R gives `a **ended** claim` for `a **terminated** claim`, and "IT IS A ENDED CLAIM". It offers "buys" for "your purchases". With `etc. = and so on` in the style, it takes away a sentence's last stop.
- On a terminal that doesn't announce pastes, a pasted tab jumps to the next warning, and the rest of the paste lands there.

Warnings:
- A later apostrophe or inch mark can hide whole sentences. There are no warnings in `Select 'Yes' to obtain a form. We will notify you. See Sanchez' case.`, `Select ‘Yes’ to obtain it if the home is your parents’.` or `Choose "Option 1" to obtain a photo (6"x4").` An unclosed “ does the same if the next paragraph starts with a quotation.
- Quoted words are marked in a quotation that holds a list, in one of several paragraphs in single marks, after `- >`, and on a block quote's later line that has no `>`.
- Two sentences are measured as one after "etc.", "…", ".¹" or `.[^note]`. A "12." that starts a wrapped line isn't counted as a word.

Reasons:
- Moving a clause within its sentence, or retyping two letters at the start of the flagged words, loses the reason.
- A reason outlasts a change of meaning, as from "£50" to "50%" in a long sentence, or from "purchase a licence" to "purchase a ticket" elsewhere.

## 2027-01-07, at dfda425

A second look at the same code, in the built program, where the review above didn't go. I tried house style files with slips and odd phrases; copied and reordered sections under each kind of heading; the dialogs and the report's preview; odd file names and control characters; and a full disk, an I/O error and a kill, injected at each rename and sync of a save. None of those faults lost saved text, the first draft or the test's one reason. 1,500 random texts each had three sessions, with odd characters, an odd style and edits elsewhere in between. None panicked, and each reopened with the same report, but for three that lost a stray byte-order mark at the start. 500 reasons outlasted shuffling and rewording 50,000 words, which opened in under a second. I didn't try a real power cut, or a user other than root.

### Bugs, worst first

All use the built-in style, and "elsewhere" is as above. The six above are still open.

1. **A new copy of a sentence takes the original's reason.** Dismiss "purchase" in

       ## Rods

       You must purchase a licence.

   Elsewhere, or by a paste from outside over it all, make that

       ## Rods

       You must purchase a licence. It costs £5.

       ## Boats

       You must purchase a licence.

   The rods' sentence hasn't moved or changed, so it should stay dismissed, and the boats' should be open, by rule 4 and README.md's "A copy of a sentence has no reasons". The rods' warning is open, and the boats' is hidden with the rods' reason. Either addition by itself gives the right answer.
2. **Under underlined headings, reordering sections passes a reason to another section.** Make three sections, Rods, Boats and Nets, each like this, with a blank line between them:

       Rods
       ----

       You must purchase a licence.

   Dismiss only the nets' "purchase". Elsewhere, delete Nets, and put Boats before Rods. Both warnings should be open, by rule 4 and NOTES.md's "each go with their section", and they are with `## Rods`. The rods' is hidden with the nets' reason. Reordering is enough: with four such sections, each with its own reason, 11 of the 24 orders mix the reasons up, and none does with `##`. It's the same with `====`.
3. **Part of a web address with brackets is checked as prose, and Ctrl-R breaks the link.** `Use [the form](https://example.org/forms(2)/submit).` should have three words and no warning, since NOTES.md says that a link's target isn't words. It has four, "submit" is marked, and Ctrl-R makes the address end in `/send`. A bare address, `https://example.org/Carers_(Scotland)/obtain`, is changed too. A sentence of 25 words is marked long if it links to `https://example.org/Carers_(Scotland)_Act`.
4. **A quotation in single marks that starts with a word like "60s" is warned about.** `The sign says ‘60s and over must obtain a pass’.` should have three counted words and no warning, by rule 2, as it does in double marks. It has ten, and "obtain" is marked, though the quotation is closed.

### For the owner to decide

These follow from a stated rule or could be meant, but each could hurt a user.

Keys and files:
- A question takes the next letter that's typed as its answer. Ctrl-C with nothing selected, and then typing "and", quits and discards the unsaved work, with no rescued copy. If a colleague has changed the file, Ctrl-S and then typing "and so" overwrites their changes.
- If the folder is renamed while the editor is open, Ctrl-S blames another program's save, and then fails. There's no way to save anywhere else, and closing the terminal rescues nothing.
- Ctrl-X on a sentence that fills a line in the middle of a paragraph leaves a blank line, which splits the paragraph.
- A file whose lines end in CR alone is read as one line. If it starts with `>`, nothing in it is checked.

House styles, where NOTES.md says that a mistake stops the editor:
- `e.g. i.e.` on one line is accepted, and "i.e." still ends a sentence. `obtain: get` and `utilise | utilize = use` are accepted, and mark neither word. A style with CR line endings that starts with a comment is read as empty.
- A comment after an entry is part of it. With `obtain = get # agreed in May`, Ctrl-R gives "You must get # agreed in May it."
- A name's capital passes to its replacement in mid-sentence. `P45 = leaving form` gives "Leaving form", and `Biometric residence permit = eVisa` gives "EVisa".
- Listing `s.` or `p.`, for section or page, stops "the 1990s." or "50p." from ending a sentence.

Reasons, after an edit elsewhere:
- Replacing "licence" with "permit" throughout brings back the warnings of two identical dismissed sentences, though README.md says that a sentence keeps its reasons if over half of its words match.
- Adding a blank line between `Telling us about a change` and `You must notify us.` erases the reason for "notify", though no word has changed. So does putting `##` before that title. Joining a short sentence to a longer one brings its warning back too.
- Moving on the years in `In 2026 you must submit a return.` and `In 2027 you must submit a return.` passes the first one's reason to the second.

Warnings:
- Words are marked between «» or „“, and in `[the form][submit]` and `[a]: /forms/submit`, where Ctrl-R breaks the link.
