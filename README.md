# Highlights Into Study Cards

This page turns a chapter that you're studying into fill-in-the-blank cards. You paste the chapter
and highlight what you want to remember. The page cuts a card around each highlight, with enough
context to answer it and no answer left showing, and you can practice the deck or print it.

There's no server, and your chapters are saved in your browser. The page is written in Stet, whose
pages are experimental, and has been tried only in Chromium.

Read on for [an example](#from-a-chapter-to-a-printed-deck) and
[what is proved](#what-is-proved-and-what-is-only-tested), or skip to [the rules](#the-rules),
[the known limits](#known-limits) or [the code](#the-code).

## From a chapter to a printed deck

1. Run `stet run --watch` in this folder, and open the address that it prints.
2. Type `How cells make ATP` as the title, paste this as the chapter's text, and press
   **Start highlighting**. You could also open a text file, or try the sample.

   ```
   Mitochondria supply a cell with ATP. They make ATP by using oxygen. Plants have them too.
   ```

3. Click the second "ATP". To highlight a phrase, you would drag across it. A card appears beside
   the chapter, and the passage that it was cut from is shaded.
4. Type `a fuel` where the card says "Add a hint". Its front now reads:

   ```
   How cells make •••
   Mitochondria supply a cell with •••. They make _____ by using oxygen.
   a fuel
   ```

   The blank is the question. The first sentence is there to explain "They", and each ••• hides a
   repeat of the answer.
5. Open the **Print** tab, choose **Fold in half** or **Double-sided**, and press **Print deck**.
   The card's back has "ATP", with the whole passage below it. The **Practice** tab asks the same
   cards on screen.

To blank two highlights on one card, press **Link** and pick the other, or hold Shift as you do. The
selected card can also take extra sentences on either side. The menu on the chapter's name switches
chapters and edits the text. Press `?` for the keys.

## What is proved, and what is only tested

What's proved holds for every chapter, and what's tested has been tried on examples. The page reads
a chapter into words, sentences, paragraphs, lists and headings, and the proofs are about the ones
that it finds. That it finds them where a reader would is only tested. Each promise below is
followed by what's proved about it, and then by what isn't.

**No card shows its answer on its front.** It's proved that no answer shows in the title, the
headings, the passages, the hint or the printed label, either word for word or in the other forms
under [Hidden answers](#hidden-answers). It's also proved that each ••• is on words that resemble an
answer in one of those ways. What's ignored in comparing words is only tested, such as case,
accents, a list's marker and which signs are marks, the "›" between headings among them. So is
finding an answer's breaks and last "s", and where a short word stands out inside a longer one.

**Filling in a card's blanks gives the chapter's own text.** It's proved that each passage, with its
blanks and its ••• filled in, is an unbroken run of the chapter, and that the title, headings, hint
and label are whole too. Every highlight is on its card, and the cards and their answers are in the
chapter's order. That the back lists one answer for each blank is only tested.

**No card leaves half a word showing.** It's proved that a card blanks all of each word that its
highlights touch, whatever other cards there are, and that a run of English letters and digits is
never split. No word has white space in it, except where a hyphen breaks it over two lines. What
else counts as one word is only tested.

**A card has its context, and no more.** It's proved that a highlighted sentence that opens with
"it" or "they" is in the same passage as the one before. A card has all the sentences that
[Context](#context), [Page numbers](#page-numbers) and [Lists](#lists) call for, and no others.
Extra sentences go back past a lead-in or a parent by no more than were asked for. The sentences,
paragraphs and items are in order, don't overlap, and leave out no word but a page number, and no
sentence leaves its paragraph. Which other openings refer back is only tested. So are looking past a
marker or a number to find the opening, whether a sentence is blanked whole, which items are whose
parents, and just how many extra sentences go past one.

**A card has the right headings and number.** It's proved that each section begins and ends where
its heading's level says, and that a card has the heading of every section that its highlights
touch. Those above its passages come once each, in order, and are of no other section. The sections
offered for study are just those with cards, and each has its own cards and their count. The cards
are numbered from 1, with none skipped or used twice. Guessing a heading's level, overruling the
guess, and the wording of headings and labels are only tested.

**Your work stays as you left it.** It's proved that a new highlight has just the words that you
touched, and that adding, linking, unlinking, erasing and deleting do as
[Highlights and cards](#highlights-and-cards) says. None of those changes another card's highlights,
hint or extra sentences, and nor does setting a hint, extra sentences or a paragraph's level. A new
level changes no other correction, and a new title changes no highlight or correction. Which signs
count as punctuation is only tested.

**An edit keeps a highlight or a correction only on the same words.** That's checked on every edit,
as are the rules under [Edits](#edits) about rewritten sentences and other sections' copies. It's
proved that nothing gets past those checks, and that what's kept has its hint, its extra sentences
or its level. That an edit keeps all that it should, each in its own place, is only tested. So is
which words of a sentence or a heading are compared.

**Practice and printing lose no card.** It's proved that grading keeps every card and sends a missed
one to the bottom of the pile. The printed grid has each side once, with each back beside or behind
its own front. Whether a card fits its place is only tested, and so are the sheets for long cards.

All that's drawn is only tested, as are saving, undo, and what each click or key does. The proofs
don't rule out a crash on some odd text, so that's only tested too.

## The rules

### Highlights and cards

- A highlight has all of each word that your click or drag touches. Its ends have no white space or
  punctuation, except a ")" after a "(" of its own. Any word can be highlighted, unless it's nothing
  but what's ignored in comparing, such as a lone accent.
- A new highlight starts a card, unless one has it already. Erasing takes just that highlight, and
  its card if it was the last.
- Linking makes one card with the highlights and hints of both, and the selected card's extra
  sentences apply to each highlight. Linked highlights that overlap make one blank. Unlinking moves
  a highlight to a new card, and the old one keeps its hint.
- A card keeps the chapter's white space, but draws wrapped lines and runs of spaces as one space.
  Each paragraph or item begins its own line, even if it opens with a blank, though a blank that
  runs from one into the next is one blank.

### Hidden answers

A repeat of an answer is replaced by •••, and nothing else is. The back has everything in full.

- The title, the hint and the printed label are each searched by themselves. The headings and the
  passages are searched as one text, so a repeat is hidden where it runs from one into the next,
  even past a dotted line.
- Wording is compared without its case, accents, hyphens, spacing or style of quotes. A highlight
  keeps any item's marker or marks that it takes in, and is hidden with or without them.
- An answer of four or more characters is hidden inside any longer word, so "cell" hides
  "multicellular", and it hides its plain form, so "enzymes" hides "enzyme". Its hyphens, dashes and
  spaces may stand for one another, even if its last word is lengthened or has lost its "s", so
  "cell-wall" hides "cell walls". A page number between its words or its repeat's changes nothing.
- A shorter answer is hidden in a longer word only where it stands out. So "ion" hides "ions", "RNA"
  hides "mRNA", "Hz" hides "50Hz" and "Na" hides "NaCl", but "ion" leaves "solution" showing.
- The same goes for each short word in an answer of several. So "Ice Age" hides "ice ages", but
  "B cells" leaves "blood cells" showing, and "World War I" leaves "World War II". An answer with no
  white space, such as "vitamin-C" or "mol/L", is one word here, and so are any words that its
  repeat hyphenates or runs together.
- A mark never stops a repeat from being hidden, whether it's at an answer's ends, between its words
  or between the repeat's, and it doesn't count toward an answer's length. So `lac* operon` hides
  "lac operon". A mark is emphasis (`*` or `_`), a backtick, a quote mark, a [note](#notes), "®",
  "™", a heading's "#" signs, or Chinese or Japanese punctuation.
- A sign that's part of a term is no mark, as in "C#", "50%", "#1", "mc²", "¹⁴C" and "[0, 1]". Nor
  is a star or a single quote that closes nothing, if it stands alone or follows a number or a lone
  letter, as in "2 \* 3", "A\* search" and "5' end".

### Context

- A highlight's passage has its own sentences, and the extra ones that you ask for. If its sentences
  are blanked whole, it has both their neighbors too.
- A sentence that opens with a word like "it" or "they" pulls in the one before, which may pull in
  another, up to three in all. A marker or a label before that word, as in "(a) It", changes
  nothing. The pronouns and abbreviations are English.
- Passages are in order and cut no sentence. A gap of one sentence between two is filled, and a
  longer one gets a dotted line.

### Words, lines and paragraphs

- "don't", "1,000", "AT&T", "H₂O" and "Ca²⁺" are each one word, and so is a hyphenated word, even
  over a line break. A raised number with no sign may be a note, so "m²" needs a drag. Each Chinese
  or Japanese character counts as a word.
- A line that nearly fills its column is taken to wrap, unless it ends a sentence. A blank line ends
  a paragraph, unless such a line stops at a word and the next goes on in lower case.
- A line wraps onto one that opens with "-", "–" or "\*" just as it would without that sign, unless
  that line has nothing else.

### Notes

- A note is "†", "‡", a raised number, numbers in square brackets as in "[3]", "[3, 4]" or "[^3]",
  or a footnote number.
- A footnote number is one to three digits straight after a sentence's ".", "!" or "?", or after its
  closing quote or bracket, with white space or the text's end after them. Several that commas or
  dashes join with no space, plain or raised, as in "it.2,3" and "it.⁴⁻⁶", are read as one.
- It's no part of the word before it. The sentence ends where it would without the number, keeps the
  number at its end, and can be blanked whole without it.
- Plain digits after the period of a number, an initial or a known abbreviation aren't one, so
  "7.4", "p.12" and "Fig.2" are each one word. Raised digits, as in "1789.¹²", are one there too.

### Page numbers

- A line that holds only one to three digits is a page number. A sentence or a list goes on across
  it wherever it would go on across a blank line.
- It stays in any passage that runs across it, but is never a sentence that a card brings in or
  counts. Between sentences, it begins or ends a passage only if you highlight it, and then it gets
  both its neighbors.

### Lists

- A list is two or more items with no ordinary paragraph between them, though there may be blank
  lines. A list inside another is part of that one. Each item is a paragraph, and a lone line with a
  marker is ordinary text.
- An item begins at a line that opens with a marker and white space. A marker is a bullet, such as
  `• ● ○ ▪ * -`, or a label with "." or ")" after it or inside round brackets. A label is one or two
  digits, one letter of either case, or a Roman numeral up to xx, all small or all capital. A lone
  capital with "." may be an initial, so it counts only if its list has the label just before or
  after it, as "A." has "B." and "I." has "II.".
- A marker stays with its item's first sentence, but isn't one of its words when a card is cut. So
  "2. Executive" can be blanked whole, and "2. It failed" pulls in the sentence before.
- An item wraps as a paragraph does, and also onto a line that's indented to its first word. If a
  full line ends just as a sentence does, an unindented next line is read as a new paragraph, unless
  the list's numbering goes on below it and the full line has at most 100 characters.
- An item's parents are the items that it's inside. It's a sibling of the item before it, or else of
  the nearest of that one's parents, that has its kind of marker and an indent within one space of
  its own, a tab being four. If none has, it's a child of the item before.
- Each bullet is a kind. So are digits, small letters, capitals, small Roman numerals and capital
  ones, whatever their punctuation. In either case, "i", "v" or "x" is a letter just where it would
  be the next sibling of "h", "u" or "w".
- A card from a list has its introducers. Those are the list's lead-in, which is the sentence or
  heading just before its first item, and the last sentence of each of the item's parents. Each
  pulls in earlier sentences as any other does. Extra sentences before an item close the nearest gap
  first, then the next, and then go back past the lead-in.

### Headings and sections

- A paragraph is guessed to be a heading if it has at most 60 characters, ends in a word and doesn't
  open with a bullet. One that opens with "#" or a number like "7.1" has level 1, with "##" or a
  number like "7.1.2" level 2, and any other level 3. A list's item or a page number is never a
  heading.
- The button beside any other paragraph corrects the guess, to a level or to not a heading. Each
  correction is saved, and is one step to undo. With the keys, O opens the menu of the caret's
  paragraph, where 1, 2, 3 and 0 pick.
- A section begins with its heading. It ends before the next one whose level is the same or a
  smaller number, or else with the chapter.
- A card has the heading of every section that its highlights touch, unless a passage has it whole.
  Each comes above the first passage that it leads to, with "›" between neighbors and without its
  "#" signs. Headings bring no sentence into a passage.

### Practice and printing

- Practice and Print share a choice of the whole chapter or any section that a highlight touches.
  With no such section, no choice shows. Changing it begins a new round. It goes back to the whole
  chapter when you open another, edit the text or reload, or when the section is gone or has no
  cards.
- Each card has a label such as "Card 3 of 12", which is its place in the chapter's order and how
  many cards the whole chapter has. It keeps both numbers in either layout, in a section, and on a
  long card's sheet. They aren't saved, and follow each change to the cards or the text at once.
- The label is in a bottom corner of each card beside the chapter, and of both sides of each printed
  card. Practice has none. Only a printed front hides an answer in it, as in "Card ••• of 12", and
  the selected card then says so.
- A printed card is 90 by 60 mm. One that won't fit at 8 points, with its headings and its label,
  gets a sheet to itself at the end.

### Edits

- An edit is worked out by comparing the two texts, first by sentences and then by words. A sentence
  that's moved keeps its highlights, unless it's also changed.
- A highlight is kept only on the same words and symbols. Joining or splitting words changes them,
  but case, accents, hyphens and line breaks don't. The page says how many highlights an edit
  dropped, and Undo brings them back.
- If a highlight's sentence has changed, it's compared with the one where the highlight would land,
  leaving the highlighted words out of both. The highlight is kept only if more than half of the
  shorter one's words are also in the other, or the shorter has none. On a tie, the old one is the
  shorter.
- If the text still has a highlight's sentence under the same headings, the highlight stays under
  them. It's dropped rather than go to other headings that already had their own copy of that
  sentence. Headings are compared without their "#" signs, case, accents or spacing. Failing that,
  they're paired without their numbers, and then by the inner ones alone, so sections can be moved
  or cut, and numbered afresh, in one edit.
- A correction stays with its paragraph if that has the same words and symbols, and otherwise the
  guess applies again. Paragraphs with the same words are told apart by the sentences on both sides,
  then by the one below, then by the one above, and last by comparing the texts.

### Saving

- Escape, opening a file and leaving the page ask before they throw typed text away. Cancel doesn't.
- If two tabs edit the same title or text at once, the later save wins, says so and can be undone.
- A saved deck in which two cards have the same id doesn't load.

## Known limits

### An answer can show

- In Practice, the chapter's name in the top bar and the chosen section's name are in full, and may
  have the answer. A chapter with no title is named by its first words.
- A short answer may show in a longer word, as "ox" does in "oxen", "Hz" in "MHz" and "war" in
  "postwar". One of three letters may also hide the wrong words, as "war" does "warm".
- An answer whose breaks are written another way has to begin a word or follow a hyphen, so "T-cell"
  leaves "plant cells" showing.
- A raised number is a power after a word of one or two characters, and a note after a longer one.
  So "T¹ cell" shows for "T cell", and "sin² x" hides "sin x". A note in words, such as "[citation
  needed]", is ordinary text.
- A repeat with a mark in the middle of a word is hidden if it's exact, but may show if it's
  lengthened, as `**Newton**'s laws` does for "Newton's law".
- A hidden part of a label can be worked out from other cards, so "Card ••• of •••" beside
  "Card 2 of 3" points to the answer.

### A word can be misread

- Words that were pasted run together, such as "dominance2" and "dominance.Others", stay one word.
  So do "1789.12" and "CO2.3", which can't be told from decimals and don't end their sentences. A
  click takes all of one, so "dominance" or "1789" can show elsewhere on its card.
- A click can take half of a word that pasting has broken, as in "mito- chondria" or "Schr¨odinger",
  or half of a formula such as "Ca(OH)₂".
- A word that's broken across a page number or a blank line is read as two. Highlighting it takes a
  drag, and such a repeat can show. It also cuts its sentence, so a card may open with the "lin" of
  "myelin".

### A card can have the wrong context

- A heading, a divider such as "---", a running head, a page number of four digits, or what follows
  an unknown abbreviation such as "Sec." counts as a sentence. So it can be pulled in, in place of
  the one before.
- "Later he" and "Today it" pull in nothing, and "They" after a list gets only its last item.
- A line doesn't wrap onto one that opens with "-", "–" or "\*" if both open with the same sign, or
  if the second is read as an item, as "– the" below an item is. A card may then lose its sentence's
  start.
- With no indent, an inner list that's marked like an outer one is read as part of that, even "(1)"
  under "1.", and an "(i)" under "(h)" is a letter. A list that changes its bullet, or shifts by two
  spaces either way, is read as going a level deeper.
- A caption, a running head or a short line with no full stop is taken for a heading, and a heading
  on two lines is read as two. "Chapter 7" and "7. Cells" have level 3, so they hold no other
  section, and "2.5 million years ago" has level 1.
- A heading is missed if it's too long, if it ends in a sign as "What slows it?" does, or if
  numbered ones stand together and so make a list. Until you correct it, its cards have the heading
  before it.
- A linked card whose passages reach the chapter's start or end can't be given extra sentences on
  that side, though there are some between them.

### An edit can move or drop a card

- **An edit can move a highlight with no warning.** Copies of a sentence under the same headings, or
  under none, are told apart only by comparing the texts, and so are those in sections whose
  headings are all cut or reworded at once. If one copy is cut or moved away, it may take the
  highlight though the other stays.
- Rewording a sentence that has the same word twice can move a highlight to the other one. A very
  similar sentence can also take it, and so can a heading that has no other words.
- An edit can drop a card that it needn't, with the warning. That happens when its sentence is
  slightly changed and a similar one is added before it, and when a numbered list is put in order,
  or numbered afresh for an item that's added or cut.
- A corrected paragraph that's cut, while the same words are added elsewhere, is taken to have
  moved.

### Work can be lost

- Undo is lost if you reload, pick any chapter in the menu, or save anything in another tab. Dropped
  cards are then gone for good. Nor can it always bring back a hint that you have typed over.
- An unsaved edit is lost without a word if another tab deletes its chapter. So is a round of
  practice, if you look at the Highlight tab or use the browser's Print.
- Backspace or Delete in the open chapter menu deletes the selected card.

### A printout can be out of line

- A changed deck is numbered afresh, so it may no longer match an earlier printout.
- A card's fit is an estimate, so it may grow, as a long Russian answer can in any font. That pushes
  down those below it, and puts a double-sided sheet out of line.
- A card that's longer than a page runs on, with its label on its last page. The page count and the
  two sides then no longer match. Text with no capitals or full stops easily makes such cards.

### Keys, files and speed

- The caret doesn't stop in a paragraph that's nothing but punctuation, so correcting one takes the
  pointer, and ↑ can't get past a divider.
- Files in UTF-16, or in Windows-1252 with an accent, are refused.
- Long text with no paragraph breaks is slow, and 50,000 words take a minute or two to open, edit or
  undo.

## The code

    stet prove --thorough            # proves its claims
    stet test --thorough --scripts   # runs its tests, some of them in Chromium
    stet release                     # writes the site to site/dist

It's all in site/src, with each file's tests and styles beside it. The tests share `helpers.tests`,
and those of the page share `steps.tests`.

| Part | Files |
|-|-|
| Small helpers | `span`, `chars`, `word_list` |
| Reading words | `words`, `abbreviations`, `punctuation`, `page_numbers`, `notes`, `marks`, `tokens`, `tokenizer` |
| Reading a chapter | `sentences`, `markers`, `lines`, `nesting`, `lists`, `paragraphs`, `source`, `outline` |
| Finding an answer's repeats | `term`, `forms`, `phrase`, `search`, and `answer`, which lists the searches |
| Cutting cards | `context`, `context_rules`, `headings`, `cloze`, `body`, `label`, and `card`, which states a card's rules |
| What's saved | `chapter`, `deck` |
| Edits | `revision`, and in `revision/`, `comparison`, `highlights`, `copies` and `corrections` |
| Practice and printing | `contents`, `round`, `sheets`, `fitting` |
| Lemmas | `proofs/` and `revision/proofs/` |
| State | `library`, `desk`, `pen`, `caret`, `modes`, `commands`, `study` |
| Views | `app`, the files that it draws, and `sample`, which has the welcome screen's chapters |

The page uses Stet's look, icons, panes, tabs, menus, dialogs, toasts, tooltips, shortcuts, file
button and undo. It leaves out extra/sortable, because cards stay in the chapter's order so that
they can be read beside it. It leaves out extra/tree_view, because the choice of a section is one
field beside the cards, with no branches to open or close, and the menus' Select does that.
