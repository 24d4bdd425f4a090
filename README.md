# Highlights Into Study Cards

Paste a chapter, highlight what you want to remember, and get fill-in-the-blank cards with enough
context to answer and no answers left showing. There's no server, and chapters are saved in your
browser. It's written in Stet, whose pages are experimental, and has been tried only in Chromium.

    stet run --watch                 # serves the page
    stet prove --thorough            # proves its claims
    stet test --thorough --scripts   # runs its tests, some of them in Chromium
    stet release                     # writes the site to site/dist

## Using it

1. **Paste** a chapter, open a text file, or try the sample.
2. **Highlight** by clicking a word or dragging across a phrase. Its card appears beside the
   chapter, and the passage that it was cut from is shaded.
3. **Link** highlights to blank them together: press Link and pick another, or hold Shift. The
   selected card also takes a **hint**, and extra sentences on either side.
4. **Practice** on screen, or **print** the deck, to fold or double-sided. Either can take the whole
   chapter or one section.

The menu on the chapter's name switches chapters and edits the text. The button beside a paragraph
makes it a heading, or not one. Press `?` for the keys.

## The rules, and what's proved

The page reads a chapter into words, sentences, paragraphs, lists and headings. The proofs are about
the ones that it finds. That it finds them where a reader would is only tested, and so is all that's
drawn. "Known limits", below, has what's known to go wrong.

**No card shows its answer's exact wording on its front, including the hint.** Where the passage,
a heading, the chapter's title, the hint or a printed label repeats an answer, it has ••• instead.
Nothing else should be hidden.

- Proved: no answer shows word for word, or spaced another way, whatever marks (below) are in it or
  in its repeat. So `lac* operon` hides "lac operon".
- Proved: a card's headings and passages are read as one text, so no answer shows by running from one
  into the next. That the "›" between two headings is a mark is only tested.
- Proved: an answer of four or more characters doesn't show inside a longer word. Nor does it show
  with its hyphens, dashes and spaces swapped for one another, even if its last word has lost its "s",
  or is a long one that's lengthened. So "cell-wall" hides "cell walls".
- Proved: each ••• is on words that resemble one of that card's answers, with any marks or page number
  between them. They spell it, or have it inside them, or are its plain form, as "enzyme" is of
  "enzymes". Or else each has one of its words inside it, which has to stand out there if it has up to
  three characters and is one of several. So "B cells" doesn't hide "blood cells".
- Only tested: which signs are marks, and ignoring case, accents, hyphens, the style of quotes and any
  marker at an answer's start. So is finding an answer's hyphens, dashes, spaces and last "s", and
  where a word of up to three characters stands out inside a longer one.

**Filling in a card's blanks reproduces the source passage exactly.**

- Proved: each passage, with its blanks and its ••• filled in, is an unbroken run of the chapter, with
  all its spaces and punctuation. With their ••• filled in, the title, the headings and the hint are
  whole too.
- Proved: every highlight is on its card. The cards and their answers are in the chapter's order.
- Only tested: that the back lists one answer for each blank. Linked highlights that overlap make
  one.

**Overlapping highlights on separate cards never leave half a word showing.**

- Proved: a card blanks all of every word that its highlights touch, whatever other cards there are.
  A run of English letters and digits is never split. Two words with white space between them are
  never taken as one, unless a hyphen ends one line and the word goes on in the next.
- Only tested: what else counts as one word, as "don't", "1,000" and "H₂O" do and "dominance.2"
  doesn't.

**A card pulls in the previous sentence when one opens with a word like "it" or "they".**

- Proved: the sentences and the paragraphs are in order, don't overlap and leave out no word, except
  that a page number is never a sentence. No sentence runs from one paragraph into the next.
- Proved: a highlighted sentence that opens with "it" or "they" is in the same passage as the one
  before. That may not explain it, since a heading or a divider such as "---" counts as a sentence.
- Proved: a highlight's passage has its own sentences, up to three earlier ones that they refer back
  to, and the extra ones that she asked for. If its sentences are blanked whole, it has their
  neighbors too.
- Proved: a card has no other sentence, apart from those that a list brings (below), and a single one
  that fills a gap. Its passages are in order, cut no sentence, and are at least two sentences apart.
  None begins or ends with a page number between sentences, unless she has highlighted it.
- Only tested: which other openings refer back, whether a sentence is blanked whole, and looking past
  a marker, a label, a footnote number or a page number to find its words, as in "(a) It".

**A card cut from a list has the list's lead-in, if there is one, and its item's parents.** The
lead-in is the sentence or heading just before the list. An item's parents are the items that it's
inside.

- Proved: the lists and their items are in order and don't overlap. Each word of a list is in an item,
  unless it's a page number, and each item is a paragraph of its own.
- Proved: the card has the lead-in and each parent's last sentence, each with up to three that it
  refers back to. They're in its passages, so the rules above hold for them too. Extra sentences go
  back past them by no more than she asked.
- Only tested: which items are whose parents, and just how many extra sentences go past a parent or a
  lead-in.

**A card has the heading of every section that its highlights touch, and is given no other.**

- Proved: each heading begins a section, and nothing else does. The section ends at the next heading
  whose level is the same or a smaller number, or else with the chapter.
- Proved: the card has each of those headings, either whole in a passage or above the first passage
  that it leads to. The headings above its passages are in order, come once each, and are of no other
  section.
- Proved: the sections that are offered for study are just those with cards. Each has every card that
  touches it, once, and no other, and its count is right.
- Proved: correcting a paragraph's level changes no other correction, and no card's highlights or
  hint. Changing only the title changes no correction.
- Checked on every edit: a correction is kept only on the same words. It's proved that none gets past
  that check or changes its level.
- Only tested: the guess at a paragraph's level, that a correction overrules it, taking off the "#"
  signs and joining the headings, and finding a correction's own paragraph after an edit.

**A chapter's cards are numbered from 1 in its order, whatever the layout or the section.**

- Proved: each card's first number is its place in the chapter's order, so none is skipped or used
  twice, and its second is how many cards the chapter has. A section's cards keep both.
- Proved: the label for a printed front hides the card's answers as the first rule says, and with its
  ••• filled in, it's the whole label.
- Only tested: the label's wording, and that each side is drawn with its own, in both layouts and on
  a long card's sheet.

**A highlight is on the words that she chose, and an edit keeps it only on the same words.**

- Proved: a new highlight has all of each word that her click or drag touches, and no other word. Its
  ends have no white space or punctuation, except a ")" after a "(" of its own. Any word can be
  highlighted, unless it's nothing but what's ignored in comparing, such as a lone accent.
- Proved: adding a highlight starts a card, unless one has it already. Linking makes one card with the
  highlights and hints of both. Unlinking moves a highlight to a new card, and the old one keeps its
  hint. Erasing takes just that highlight, and its card if it was the last.
- Proved: none of those changes another card's highlights, hint or extra sentences. Nor does deleting
  a card, or setting its hint or its extra sentences. Changing only the title changes no highlight.
- Checked on every edit: a highlight is kept only on the same words and symbols, apart from case,
  accents and hyphens, in a sentence much like its old one, and never under other headings that
  already had their own copy of that sentence. It's proved that none gets past that check, and that a
  card that's kept has its hint and extra sentences.
- Only tested: that an edit keeps the highlights that it should, each in its own sentence and under
  its own headings. Which signs are punctuation, and which of a sentence's or a heading's words are
  compared, are only tested too. "Edits", below, has the limits.

It's also proved that grading in practice loses no card and sends a missed one to the bottom of the
pile, and that the grid of printed cards has each side once, with each back beside or behind its own
front.

The proofs don't rule out a crash on some odd text, so that's only tested. So are which change each
click or key makes, saving, undo, whether a printed card fits its place, and the sheets for cards that
are too long for the grid. A saved deck in which two cards have the same id doesn't load.

## Marks

- A mark is emphasis (`*` or `_`), a backtick, a quote mark, a note, "®", "™", a heading's "#" signs,
  or Chinese or Japanese punctuation. A note is "†", "‡", a raised number, numbers in square brackets
  as in "[3]", "[3, 4]" or "[^3]", or a footnote number.
- A mark doesn't stop a repeat from being hidden, whether it's at an answer's ends, between its words
  or between the repeat's. The highlight keeps its marks, and they don't count toward its length.
- A sign that's part of a term is no mark, as in "C#", "50%", "#1", "mc²", "¹⁴C" and "[0, 1]". Nor is
  a star or a single quote that closes nothing, if it stands alone or follows a number or a lone
  letter, as in "2 \* 3", "A\* search" and "5' end".
- **Limits:** a raised number is a power after a word of one or two characters, and a note after a
  longer one, so "T¹ cell" shows for "T cell", and "sin² x" hides "sin x". A note in words, such as
  "[citation needed]", is ordinary text. A repeat with a mark in the middle of a word is hidden if
  it's exact, but may show if it's lengthened, as `**Newton**'s laws` does for "Newton's law".

## Card numbers

- Each card has a label such as "Card 3 of 12": its place in the list beside the chapter, counting
  from 1, and how many cards the whole chapter has. No number is skipped or used twice.
- The label is in a bottom corner of each card beside the chapter, and of both sides of each printed
  card, where it counts toward whether the card fits. Practice has none.
- A card keeps both numbers in either layout, when just one section is printed, and when it's too
  long for the grid and is printed at the end.
- Numbers aren't saved, and follow each change to the cards or the text at once. **So a changed deck
  may no longer match an earlier printout.**
- **A label doesn't show an answer on a printed front.** Answers are hidden in it as in the title, so
  if the third card's answer is "3", its front has "Card ••• of 12", and a note on the selected card
  says so. The back has the label in full. So does the card beside the chapter, where it's below the
  answers and no part of the front.
- **Limits:** she may work a hidden part out from the other cards' labels, so "Card ••• of •••" beside
  "Card 2 of 3" points to the answer. A card that's longer than a page has its label on its last page.

## Headings and sections

- A paragraph is guessed to be a heading if it has at most 60 characters, ends in a word and doesn't
  open with a bullet. A list's item or a page number never is one.
- One that opens with "#" or a number like "7.1" has level 1, with "##" or a number like "7.1.2"
  level 2, and any other level 3. Its section begins with it, and ends before the next heading whose
  level is the same or a smaller number.
- **Limits of the guess:** a caption, a running head or a short line with no full stop is taken for a
  heading. A longer heading is missed, and so is one that ends in a sign, as "What slows it?" does,
  and numbered ones that stand together and so make a list. "Chapter 7" and "7. Cells" have level 3,
  so they hold no other section, and "2.5 million years ago" has level 1. Until she corrects a missed
  heading, its cards have the one before it.
- She can set any paragraph but an item or a page number to a level, or to not a heading. Each choice
  is saved, and is one step to undo. Through an edit it stays with its own paragraph, if that has the
  same words and symbols, compared as a highlight's are. Otherwise the guess applies again.
- Paragraphs with the same words are told apart by the sentences on both sides, then by the one
  below, then by the one above, and last by comparing the texts. **A limit:** one that's cut, while
  the same words are added elsewhere, is taken to have moved.
- With the keys, O opens the caret's paragraph's menu, where 1, 2, 3 and 0 pick. The caret doesn't
  stop in a paragraph that's nothing but punctuation, so that takes the pointer.
- A card has the heading of every section that its highlights touch, unless a passage has it whole.
  Each comes once, in order, above the first passage that it leads to, with "›" between neighbors and
  without its "#" signs. They bring no sentence into a passage, but count toward whether a printed
  card fits.
- Answers are hidden in them as in the title, and the back has them in full. A repeat is also hidden
  where it runs from one heading into the next or into the passage below, even past a dotted line. So
  a heading that's on two lines can't show it, though it's still read as two headings.
- Practice and Print share a choice of the whole chapter or any section that has cards, which are
  those with a highlight that touches it. Changing it begins a new round. It goes back to the whole
  chapter when she opens another, edits the text or reloads, or when the section is gone or has no
  cards. With no such sections, no choice shows. The chosen section's name is no part of a card, so
  like the chapter's name in the top bar, it shows in full during practice.

## Lists

- An item begins at a line that opens with a marker and white space. A marker is a bullet, such as
  `• ● ○ ▪ * -`, or a label with "." or ")" after it or inside round brackets. A label is one or two
  digits, one letter of either case, or a Roman numeral up to xx, all small or all capital.
- A lone capital with "." may be an initial. It's a marker only if its list also has the label just
  before or after it, as "A." has "B." and "I." has "II.".
- A list is two or more items with no ordinary paragraph between them, though there may be blank
  lines. A list inside another is part of that one. A lone marked line is ordinary text.
- An item wraps as a paragraph does, and also onto a line that's indented to its first word. If a
  full line ends just as a sentence does, an unindented next line can't be told from a new
  paragraph. It's read as one, unless the list's numbering goes on below it and the full line has
  at most 100 characters.
- A marker stays with its item's first sentence, but isn't one of its words when a card is cut. So
  "2. Executive" can be blanked whole, and "2. It failed" pulls in the sentence before.
- The lead-in is the sentence or heading just before the first item, and pulls in earlier sentences
  as any other does. A gap of one sentence after it is filled, and a longer one gets a dotted line.
- An item is a sibling of the item before it, or else of the nearest of that one's parents, that has
  its kind of marker and an indent within one space of its own, a tab being four. If none has, it's a
  child of the item before.
- Each bullet is a kind. So are digits, small letters, capitals, small Roman numerals and capital
  ones, whatever their punctuation. In either case, "i", "v" or "x" is a letter just where it would be
  the next sibling of "h", "u" or "w".
- **Limits of the guess:** with no indent, an inner list that's marked like an outer one is read as
  part of that, even "(1)" under "1.", and an "(i)" under "(h)" is a letter. A list that changes its
  bullet, or shifts by two spaces either way, is read as going a level deeper.
- A card also has the last sentence of each of its item's parents, all the way out, and treats each
  as it does the lead-in. Extra sentences before an item close the nearest gap first, then the next,
  and then go back past the lead-in.

## Footnote numbers

- A footnote number is one to three digits straight after a sentence's ".", "!" or "?", or after its
  closing quote or bracket, with white space or the text's end after them.
- It's no part of the word before it. The sentence ends where it would without the number, keeps
  the number at its end, and can be blanked whole without it.
- Plain digits after the period of a number, an initial or a known abbreviation aren't one, so
  "7.4", "p.12" and "Fig.2" are each one word. Raised digits, as in "1789.¹²", are one there too.
- Numbers that commas or dashes join with no space, plain or raised, as in "it.2,3" and "it.⁴⁻⁶", are
  read just as one is.
- **A limit:** "1789.12" can't be told from a decimal, so it stays one word and doesn't end its
  sentence. The same goes for any word that ends in a digit, as in "CO2.3".

## Page numbers

- A line that holds only one to three digits is a page number. It stays in any passage that runs
  across it, but is never a sentence that a card brings in or counts. The card goes past it.
- A sentence or a list goes on across it wherever it would go on across a blank line.
- Between the words of an answer of four or more characters, or of a repeat, it doesn't stop that
  repeat from being hidden.
- It can be highlighted. Between sentences it then gets both its neighbors, as a sentence that's
  blanked whole does.
- **Limits:** longer numbers and running heads are ordinary text, so one just before "It" is the
  sentence that's pulled in. A word that's broken across a page number is read as two words, as it is
  across a blank line, so highlighting it takes a drag, and such a repeat can show. It also cuts its
  sentence, so a card may open with the "lin" of "myelin".

## Edits

- Editing a chapter drops the highlights whose words changed, and any others that it can't place, and
  says so. Undo brings them back, for as long as it lasts (see "Known limits").
  Joining or splitting words changes them, but case, accents and line breaks don't.
- If a highlight's sentence has changed, it's compared with the one where the highlight would land,
  leaving the highlighted words out of both. The highlight is kept only if more than half of the
  shorter one's words are also in the other, or the shorter has none. On a tie, the old one is the
  shorter. Otherwise it's dropped in the same way. **A limit:** a very similar sentence can still
  take it, and so can a heading that has no other words.
- An edit is worked out by comparing the two texts, first by sentences and then by words. A sentence
  that's moved keeps its highlights, unless it's also changed.
- If the edited text still has a highlight's sentence under the same headings, the highlight stays
  under them. It never goes to a copy under other headings that already had their own, but is dropped
  with the usual warning. Headings are compared without their "#" signs, case, accents or spacing.
- Copies that no longer have just the same headings are paired by those without their numbers, and
  then by the inner ones alone. So sections can be moved or cut, and numbered afresh, in one edit.
- **Limits:** copies under the same headings, or under none, are told apart only by comparing the
  texts. So **an edit can move a highlight from one to another with no warning,** and if one is cut or
  moved away, it may take the highlight though the other stays. The same goes for sections whose
  headings are all cut or reworded in one edit. And **where a sentence has the same word twice,
  rewording it can move a highlight to the other one with no warning.**

## Where the brief was silent

- **What is "exact wording" inside a longer word?** An answer of four or more characters is hidden
  wherever it occurs, so "cell" hides "multicellular". A shorter one is hidden only where it
  stands out: "ion" hides "ions", "RNA" hides "mRNA", "Hz" hides "50Hz" and "Na" hides "NaCl", but
  "ion" leaves "solution" showing. **Limits:** "oxen" may show for "ox". An answer whose breaks are
  written another way has to begin a word, or follow a hyphen, so "T-cell" leaves "plant cells"
  showing.
- In an answer of several words, one of up to three characters is found inside a longer word only
  where it would be by itself. So "vitamin C" leaves "vitamin cures" showing, and "World War I" leaves
  "World War II", but "Ice Age" hides "ice ages". An answer with no white space, such as "vitamin-C" or
  "mol/L", is one word here, and so are any words that its repeat hyphenates or runs together.
- A highlight that takes in an item's marker keeps it, and its words are hidden elsewhere on the card
  with or without it.
- A hint belongs to a card, and linking two cards joins their hints. The selected card's extra
  sentences then apply to both.
- A highlight takes whole words. A hyphenated word is one word, and so are "AT&T", "H₂O" and "Ca²⁺".
  A raised number with no sign may be a footnote's, so "m²" needs a drag. Each Chinese or Japanese
  character counts as a word.
- **A limit:** words that were pasted run together, such as "1789.12", "dominance2" and
  "dominance.Others", stay one word. A click takes all of one, so "1789" or "dominance" can show
  elsewhere on its card.
- If a pulled-in sentence leans on another, that comes too, up to three in all. A sentence that's
  blanked whole gets both its neighbors. The pronouns and abbreviations are English.
- Linked highlights that are far apart get a passage each, with a dotted line between them.
- A line that nearly fills its column is taken to wrap, unless it ends a sentence. A blank line ends
  a paragraph, unless such a line stops at a word and the next goes on in lower case.
- A line wraps onto one that opens with "-", "–" or "\*" just as it would without that sign, unless
  that line has nothing else. **Limits of the guess:** it doesn't if the second line is a list's item,
  as a "– the" below an item is, or if both lines open with the same sign. Then a card may lose the
  start of its sentence.
- A card keeps the source's white space, but draws wrapped lines and runs of spaces as one space.
  Each paragraph or item begins its own line, even if it opens with a blank, though a blank that runs
  from one into the next is one blank.
- Escape, opening a file and leaving the page ask before they throw typed text away. Cancel doesn't.
  If two tabs edit the same title or text at once, the later save wins, says so and can be undone.
- A printed card is 90 by 60 mm. One that won't fit at 8 points gets a sheet to itself. One that's
  longer than a page runs on, and then the page count and the two sides no longer match. The fit is
  an estimate, so a card may grow, as a long Russian answer can in any font. That pushes down those
  below it, and puts a double-sided sheet out of line.

## Known limits

These come from two reviews, and are besides the limits above. [REVIEWS.md](REVIEWS.md) has a case
for each.

- **Answers that show.** In Practice, the top bar's name for the chapter and the chosen section's name
  are in full, and may have the answer. A short answer shows beside a capital, as "Hz" does in "MHz".
  One of three letters may be hidden in the wrong words: "war" hides "warm", and leaves "postwar".
- **Half words.** A click can take half of a word that pasting has broken, as in "mito- chondria" or
  "Schr¨odinger", or half of a formula such as "Ca(OH)₂".
- **Context.** A divider such as "---", a running head or what follows an unknown abbreviation such as
  "Sec." can be pulled in, in place of the sentence before. "They" after a list gets only its last
  item. "Later he" and "Today it" pull in nothing.
- **Extra sentences.** A linked card whose passages reach the chapter's start or end can't be given
  more on that side, though there are some between them.
- **Edits** can drop a card that they needn't, with the warning. That happens when its sentence is
  slightly changed and a similar one is added before it, and when a numbered list is put in order, or
  numbered afresh for an item that's added or cut.
- **Undo** is lost if she reloads, picks any chapter in the menu, or saves anything in another tab.
  Dropped cards are then gone for good. Nor can it always bring back a hint that she has typed over.
- **Lost without a word** are an unsaved edit, if another tab deletes its chapter, and a round of
  practice, if she looks at the Highlight tab or uses the browser's Print.
- **Keys.** Backspace or Delete in the open chapter menu deletes the selected card. ↑ can't get past a
  divider.
- **Long text with no paragraph breaks** is slow: 50,000 words take a minute or two to open, edit or
  undo. With no capitals or full stops either, its cards can run to many printed pages.
- **Files** in UTF-16, or in Windows-1252 with an accent, are refused.

## The code

It's all in site/src, with each file's tests and styles beside it.

| Part | Files |
|-|-|
| Reading a chapter | `span`, `abbreviations`, `words`, `marks`, `tokens`, `sentences`, `markers`, `lines`, `nesting`, `lists`, `paragraphs`, `source`, `outline` |
| Cutting cards | `term`, `answer`, `cloze`, `context`, `context_rules`, `headings`, `label`, and `card`, which states a card's rules |
| Other rules | `deck`, `chapter`, `revision`, `copies`, `twins`, `contents`, `round`, `sheets`, `fitting` |
| Lemmas | `proofs/` |
| State | `library`, `desk`, `pen`, `caret`, `modes`, `commands`, `study` |
| Views | `app`, and the files that it draws |

The page uses Stet's look, icons, panes, tabs, menus, dialogs, toasts, tooltips, shortcuts, file
button and undo. It leaves out extra/sortable, because cards stay in the chapter's order so that
they can be read beside it. It leaves out extra/tree_view, because the choice of a section is one
field beside the cards, with no branches to open or close, and the menus' Select does that.
