# Reviews

## 2027-01-08, at 35b4d1f

I tried the built page in Chromium, and its rules by `stet eval`. That took in odd text and files,
repeated passages, edits and Undo, two tabs, the keys, a phone's width, and PDFs of 89 cards in both
layouts on A4 and Letter. 12,000 random texts with highlights and an edit gave no panic. A chapter of
50,000 words opened in 5 seconds and was replaced in 4. I found nothing wrong with the cards' numbers.

Each result below was seen in the page. A highlight is written {so}, and ⏎ is a line break.

### Bugs, worst first

1. **Moving a section gives its card to another section, with no warning.**
   - Input: the chapter below, with the hint "in a leaf". Edit the text to swap the two lists.
     "Plant cells⏎- Nucleus⏎- {Ribosomes}⏎- Mitochondria⏎- Cell wall⏎⏎Animal cells⏎- Nucleus⏎- Ribosomes⏎- Mitochondria⏎- Centrioles"
   - Right: the card stays under "Plant cells". README.md says that a sentence that's moved keeps its
     highlights. Its limit about similar sentences is for one that has changed, and none did.
   - Seen: the card is now "Animal cells - Nucleus - _____ - Mitochondria", with "in a leaf".
   - Prose does it too. With "It yields two {ATP}. It also makes NADH. Some heat is lost." under
     "Glycolysis", and the same under "Krebs cycle", a swap makes it a card about the Krebs cycle.

2. **An answer shows on the front, and in the hint, if it has emphasis or a note inside it.**
   - Input: `The *{lac* operon} controls how lactose is used.`, by a drag from "lac" to "operon". The
     title is "The lac operon" and the hint is "the lac operon". (The file button offers .md files.)
   - Right: both have •••. SPEC.md rules out the answer's wording, and README.md says that the words
     of a highlight with emphasis or a note are hidden "with or without it".
   - Seen: both show in full, on screen and in Print, and the hint gets no warning.
   - "Krebs cycle" also shows for `The {Krebs[3] cycle} is slow, so the Krebs cycle limits it.`, and
     for `The {Krebs cycle} is slow, so the **Krebs** cycle limits it.` The title "The Glorious
     Revolution" shows for `The “{Glorious” Revolution} came in 1688.`

3. **An answer with a one-letter word hides words that aren't the answer.**
   - Input: "Some white blood cells make antibodies, and are called {B cells}."
   - Right: "Some white blood cells make antibodies, and are called _____." README.md said that it's
     proved that nothing is hidden but an answer's own wording, and SPEC.md asks for enough context.
   - Seen: "Some white ••• make antibodies, and are called _____.", with "1 repeat of the answer
     hidden". She can't bring the words back.
   - "Scurvy is a vitamin deficiency that is cured by {vitamin C}." gives "Scurvy is a ••• that…".
     "Charles dissolved Parliament in 1629. He is known as {Charles I}." gives "••• Parliament in…".

4. **A divider is pulled in, in place of the sentence before.**
   - Input: "The king fled.⏎⏎---⏎⏎He was caught at {Varennes}.", or the same with `* * *`.
   - Right: the card has "The king fled.", as SPEC.md asks. A line with no words is no sentence.
   - Seen: "--- He was caught at _____."

5. **An edit drops a card whose words didn't change, and whose sentence hardly did.**
   - Input: edit "The {cell} is teh unit of life." to "The cell was first seen by Hooke. The cell is
     the unit of life."
   - Right: the card is kept. README.md says so of a sentence that has changed little.
   - Seen: the card is gone. The page does say "That edit removed 1 highlight", and offers Undo.

6. **A short answer shows beside a capital.**
   - Input: "Frequency is in {Hz}, and radio uses kHz, MHz and GHz."
   - Right: all three are hidden. README.md hides a short answer where a reader would notice it.
   - Seen: "…uses •••, MHz and GHz." Likewise "Cl" hides "NaCl" and leaves "HCl".

7. **Backspace or Delete in the open chapter menu deletes a card.**
   - Input: "{Rome} slept.", with its card selected. Open the menu on the chapter's name, and press
     Backspace.
   - Right: the card stays, as it does when a dialog is open.
   - Seen: the card is deleted.

8. **The ↑ key can't get past a divider.**
   - Input: `Rome slept. Paris rose.⏎⏎* * *⏎⏎Lyon fell. Nice won.` Click "Nice", and keep pressing ↑.
   - Right: the caret goes to "Lyon", "Paris" and "Rome". The help says that ↑ moves by a sentence.
   - Seen: it stays on "Lyon".

### For the owner to decide

README.md names these gaps, and each could hurt a student.

- **Practice can show the answer beside the question.** With no title, the top bar has the chapter's
  first words, so "Soldiers got salt." is above "Soldiers got _____." The chosen section's name,
  "7.2 The Krebs Cycle", is likewise above the card for "Krebs".
- **Hiding part of a label points to the answer.** If the last of three cards asks for "3", its front
  has "Card ••• of •••", while the others have "of 3".
- **Putting a numbered list in order drops its cards,** since each item is both moved and changed.
  Editing "Stages:⏎1. {Telophase}⏎2. {Prophase}⏎3. {Metaphase}" into the right order drops all three,
  with the usual warning.
- **A missed heading puts a wrong one on the card.** Under "7.1 Glycolysis" and then "What is the
  Krebs cycle?", the card for "{Citrate} is made first." is headed "7.1 Glycolysis" until she corrects it.
- **A running head or an unknown abbreviation takes the place of the context,** as in "214 THE FRENCH
  REVOLUTION He was caught at _____.", or "8 of the Constitution. It may _____." after "Sec. 8".
- **A card that's longer than a page upsets the printout.** A double-sided deck with a 3,000-word card
  promised 4 pages and printed 6. Notes with no capitals or full stops get there easily: 10,000 words
  of them made three cards that promised 3 pages and printed 73.

README.md doesn't name these.

- **"You can undo it" lasts only a while.** After an edit drops cards, Undo is lost if she reloads,
  picks even the open chapter in the menu, or highlights in a different chapter in another tab. The
  cards and their hints are then gone for good.
- **An unsaved edit is thrown away without a word** if another tab deletes that chapter.

I also saw the limits that the owner has already accepted: "oxen" shows for "ox", and "1789" for
"1789.12".
