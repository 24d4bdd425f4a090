# Reviews

Bugs 1, 2, 3, 9, 10 and 11 have since been fixed. README.md gives the others, and the gaps, as limits.

## 2027-01-08, at 35b4d1f

I tried the built page in Chromium, and its rules by `stet eval`. That took in odd text and files,
repeated passages, edits and Undo, two tabs, the keys, a phone's width, and PDFs of 89 cards in both
layouts on A4 and Letter. 12,000 random texts with highlights and an edit gave no panic. A chapter of
50,000 words opened in 5 seconds and was replaced in 4. I found nothing wrong with the cards' numbers.

Each result below was seen in the page. A highlight is written {so}, and ⏎ is a line break.

### Bugs, worst first

1. **Moving a section gives its card to another section, with no warning.**
   - Input: the chapter below, with the hint "in a leaf". Edit the text to swap the two lists.
     "Plant cells⏎- Nucleus⏎- {Ribosomes}⏎- Mitochondria⏎- Cell wall⏎⏎Animal cells⏎- Nucleus⏎- Ribosomes⏎- Mitochondria⏎- Centrioles"
   - Right: the card stays under "Plant cells". README.md says that a sentence that's moved keeps its
     highlights. Its limit about similar sentences is for one that has changed, and none did.
   - Seen: the card is now "Animal cells - Nucleus - _____ - Mitochondria", with "in a leaf".
   - Prose does it too. With "It yields two {ATP}. It also makes NADH. Some heat is lost." under
     "Glycolysis", and the same under "Krebs cycle", a swap makes it a card about the Krebs cycle.

2. **An answer shows on the front, and in the hint, if it has emphasis or a note inside it.**
   - Input: `The *{lac* operon} controls how lactose is used.`, by a drag from "lac" to "operon". The
     title is "The lac operon" and the hint is "the lac operon". (The file button offers .md files.)
   - Right: both have •••. SPEC.md rules out the answer's wording, and README.md says that the words
     of a highlight with emphasis or a note are hidden "with or without it".
   - Seen: both show in full, on screen and in Print, and the hint gets no warning.
   - "Krebs cycle" also shows for `The {Krebs[3] cycle} is slow, so the Krebs cycle limits it.`, and
     for `The {Krebs cycle} is slow, so the **Krebs** cycle limits it.` The title "The Glorious
     Revolution" shows for `The “{Glorious” Revolution} came in 1688.`

3. **An answer with a one-letter word hides words that aren't the answer.**
   - Input: "Some white blood cells make antibodies, and are called {B cells}."
   - Right: "Some white blood cells make antibodies, and are called _____." README.md said that it's
     proved that nothing is hidden but an answer's own wording, and SPEC.md asks for enough context.
   - Seen: "Some white ••• make antibodies, and are called _____.", with "1 repeat of the answer
     hidden". She can't bring the words back.
   - "Scurvy is a vitamin deficiency that is cured by {vitamin C}." gives "Scurvy is a ••• that…".
     "Charles dissolved Parliament in 1629. He is known as {Charles I}." gives "••• Parliament in…".

4. **A divider is pulled in, in place of the sentence before.**
   - Input: "The king fled.⏎⏎---⏎⏎He was caught at {Varennes}.", or the same with `* * *`.
   - Right: the card has "The king fled.", as SPEC.md asks. A line with no words is no sentence.
   - Seen: "--- He was caught at _____."

5. **An edit drops a card whose words didn't change, and whose sentence hardly did.**
   - Input: edit "The {cell} is teh unit of life." to "The cell was first seen by Hooke. The cell is
     the unit of life."
   - Right: the card is kept. README.md says so of a sentence that has changed little.
   - Seen: the card is gone. The page does say "That edit removed 1 highlight", and offers Undo.

6. **A short answer shows beside a capital.**
   - Input: "Frequency is in {Hz}, and radio uses kHz, MHz and GHz."
   - Right: all three are hidden. README.md hides a short answer where a reader would notice it.
   - Seen: "…uses •••, MHz and GHz." Likewise "Cl" hides "NaCl" and leaves "HCl".

7. **Backspace or Delete in the open chapter menu deletes a card.**
   - Input: "{Rome} slept.", with its card selected. Open the menu on the chapter's name, and press
     Backspace.
   - Right: the card stays, as it does when a dialog is open.
   - Seen: the card is deleted.

8. **The ↑ key can't get past a divider.**
   - Input: `Rome slept. Paris rose.⏎⏎* * *⏎⏎Lyon fell. Nice won.` Click "Nice", and keep pressing ↑.
   - Right: the caret goes to "Lyon", "Paris" and "Rome". The help says that ↑ moves by a sentence.
   - Seen: it stays on "Lyon".

### For the owner to decide

README.md names these gaps, and each could hurt a student.

- **Practice can show the answer beside the question.** With no title, the top bar has the chapter's
  first words, so "Soldiers got salt." is above "Soldiers got _____." The chosen section's name,
  "7.2 The Krebs Cycle", is likewise above the card for "Krebs".
- **Hiding part of a label points to the answer.** If the last of three cards asks for "3", its front
  has "Card ••• of •••", while the others have "of 3".
- **Putting a numbered list in order drops its cards,** since each item is both moved and changed.
  Editing "Stages:⏎1. {Telophase}⏎2. {Prophase}⏎3. {Metaphase}" into the right order drops all three,
  with the usual warning.
- **A missed heading puts a wrong one on the card.** Under "7.1 Glycolysis" and then "What is the
  Krebs cycle?", the card for "{Citrate} is made first." is headed "7.1 Glycolysis" until she corrects it.
- **A running head or an unknown abbreviation takes the place of the context,** as in "214 THE FRENCH
  REVOLUTION He was caught at _____.", or "8 of the Constitution. It may _____." after "Sec. 8".
- **A card that's longer than a page upsets the printout.** A double-sided deck with a 3,000-word card
  promised 4 pages and printed 6. Notes with no capitals or full stops get there easily: 10,000 words
  of them made three cards that promised 3 pages and printed 73.

README.md doesn't name these.

- **"You can undo it" lasts only a while.** After an edit drops cards, Undo is lost if she reloads,
  picks even the open chapter in the menu, or highlights in a different chapter in another tab. The
  cards and their hints are then gone for good.
- **An unsaved edit is thrown away without a word** if another tab deletes that chapter.

I also saw the limits that the owner has already accepted: "oxen" shows for "ox", and "1789" for
"1789.12".

## 2027-01-08, a second look, at a8ae2f5

The code is the same, so the bugs above stand, and these are numbered on from them. I tried the built
page in Chromium where that review didn't: text as a PDF or a Markdown file wraps it, signs at an
answer's ends, edits within a sentence or a list, hints and Undo, and chapters of odd shapes.

I found nothing wrong with touch, a drag that ends outside the chapter, a tab that's frozen or left
while another saves, a full store, control characters, the browser's own Print, or printing in dark
mode. With 400 cards, a click took 0.2 seconds, and wrapping the text afresh kept them all. Of 315
printed cards in seven kinds of text, one outgrew its place (below).

### Bugs, worst first

9. **A heading that's on two lines shows the answer.**
   - Input: "7.2 The French⏎Revolution⏎⏎France was poor. The {French Revolution} began in 1789."
   - Right: the heading has •••, as one on a single line does. SPEC.md rules out the answer's wording
     anywhere on the front.
   - Seen: "7.2 The French › Revolution" is above "The _____ began in 1789.", on screen and in Print.

10. **A drag that takes in a heading's "#" signs leaves the answer showing everywhere.**
    - Input: "Cells grow.⏎⏎{## Mitosis}⏎⏎Mitosis makes two cells.", by a drag across the heading, with
      the title "Mitosis" and the hint "mitosis".
    - Right: all three have •••. The signs are no part of the wording, and the page itself takes them
      off a heading. With "## {Mitosis}", the repeat is hidden.
    - Seen: the title, the hint and "Mitosis makes two cells." all show, with no warning.
    - Other signs at an answer's ends do it too. The repeat shows in ``Call {`malloc`} to get memory,
      since malloc returns a pointer.``, in "{Tylenol®} is sold widely, and Tylenol is cheap." and in
      "有{叶绿体、}线粒体，叶绿体是绿的。", where the sign is a comma.

11. **A card loses the start of its sentence if a wrapped line opens with "-", "–" or "\*".**
    - Input: "A neuron that is at rest holds its membrane at a potential of about⏎-70 {millivolts}
      until a signal arrives."
    - Right: the card has the whole sentence, as it does with "70". SPEC.md asks for enough context,
      and README.md says that a full line wraps, and that a marker needs white space after it.
    - Seen: "-70 _____ until a signal arrives."
    - `The bacterium that is most often used in the teaching laboratory is⏎*{Escherichia coli}*, which
      lives in the gut.` gives `*_____*, which lives in the gut.` And "Cells divide. The one organelle
      that makes most of the ATP in a cell⏎– the {mitochondrion} – has two membranes." gives
      "– the _____ – has two membranes."

12. **An edit moves a highlight to the same word elsewhere in its sentence, with no warning.**
    - Input: "Mars has {two} moons, and Earth has two poles.", with the hint "Phobos and Deimos". Edit
      it to "Earth has two poles, and Mars has two moons."
    - Right: the card still asks about Mars, or else it's dropped with the warning. README.md says that
      a highlight stays on the words that she chose. Its limits are about a second sentence.
    - Seen: "Earth has _____ poles, and Mars has ••• moons.", with "Phobos and Deimos".

13. **Undo can't bring back a hint that she has typed over.**
    - Input: "{Rome} slept. {Paris} rose." Give Rome the hint "city of seven hills", and press Enter.
      Select Paris, visit Practice and come back. Select Rome, type "on the Seine" over its hint, and
      press Enter and then the Undo button.
    - Right: the hint is "city of seven hills" again, since that was finished and saved before.
    - Seen: the card has no hint, and Redo gives "on the Seine". The first hint is lost.

14. **Adding an item to a numbered list drops the cards of the items below it.**
    - Input: edit "Stages:⏎1. {Prophase}⏎2. {Metaphase}⏎3. {Anaphase}" to "Stages:⏎1. Interphase⏎2.
      Prophase⏎3. Metaphase⏎4. Anaphase".
    - Right: all three are kept. Unlike the list above, this one keeps its order, and README.md says
      that a marker isn't one of a sentence's words.
    - Seen: only Anaphase is left, with "That edit removed 2 highlights". Taking out the first item
      and renumbering drops Metaphase as well as Prophase.

15. **A long text with no paragraph breaks, such as a transcript, takes minutes.**
    - Input: 50,000 words in sentences of 15, all on one line. Then add a sentence at the start.
    - Right: about what the same words take in paragraphs, which is 4 seconds to open, 7 to save the
      edit, 4 to undo it and 4 to reload.
    - Seen: 46, 104, 112 and 88 seconds. At 25,000 words it's 11, 29, 30 and 15.

16. **A linked card can't be given extra sentences, though there are some to add.**
    - Input: "{Rome} slept. Paris rose. Lyon fell. The general crossed the river. The battle was at
      {Zama}.", with the two linked.
    - Right: "+" before adds "The general crossed the river.", and "+" after adds "Paris rose."
      README.md says that a linked card's extra sentences apply to both highlights.
    - Seen: the card is "_____ slept." and "The battle was at _____.", and both "+" are disabled.

### For the owner to decide

README.md names these gaps, and each could hurt a student.

- **A word that's broken across a page also cuts its sentence.** "The nerve fibres in the spinal cord
  are wrapped in a layer of mye-⏎⏎214⏎⏎lin, and {myelin} speeds up signals." gives "lin, and _____
  speeds up signals.", which opens with half of the answer.
- **A card that grows puts a double-sided sheet out of line,** and it needs no wide font. A Russian
  answer of 12 words made one back 64 mm high, so the six backs below it were 4 mm off their fronts.

README.md doesn't name these.

- **A click can take half of a word that pasting has broken.** It gives "The mito- _____ make ATP" for
  "mito- chondria", and "Schr¨_____" for "Schr¨odinger". A formula does it too, as in "_____(OH)₂".
- **"They" after a list gets only the last item.** "Three branches share power:⏎- Congress⏎- The
  President⏎- The courts⏎⏎They were set up in {1787}." gives "- The courts They were set up in _____."
- **"Later he" and "Today it" pull in nothing.** "The king fled. Later he was caught at {Varennes}."
  gives a card with no king.
- **A short answer of three letters is hidden in the wrong words.** "war" hides "warm" and "warning",
  and leaves "postwar" showing.
- **A round of practice is lost without a word** if she looks at the Highlight tab, or uses the
  browser's Print. "1 of 3 known" goes back to "0 of 3 known".
- **A .txt file in UTF-16, or in Windows-1252 with an accent, is refused** as not "a plain text file".
