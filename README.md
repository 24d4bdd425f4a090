# Highlights Into Study Cards

Paste a chapter, highlight what you want to remember, and get fill-in-the-blank cards with enough
context to answer and no answers left showing. There's no server, and chapters are saved in your
browser. It's written in Stet, whose pages are experimental, and has been tried only in Chromium.

    stet run --watch                 # serves the page
    stet prove --thorough            # proves its claims
    stet test --thorough --scripts   # runs its tests, some of them in Chromium
    stet release                     # writes the site to site/dist

## Using it

1. **Paste** a chapter, open a text file, or try the sample.
2. **Highlight** by clicking a word or dragging across a phrase. Its card appears beside the
   chapter, and the passage that it was cut from is shaded.
3. **Link** highlights to blank them together: press Link and pick another, or hold Shift. The
   selected card also takes a **hint**, and extra sentences on either side.
4. **Practice** on screen, or **print** the deck, to fold or double-sided.

The menu on the chapter's name switches chapters and edits the text. Press `?` for the keys.

## The rules, and what's proved

**No card shows its answer's exact wording on its front, including the hint.** Where the passage,
the chapter's title or the hint repeats an answer, the card has ••• instead.

- Proved: an answer never stands word for word, as whole words, in any part of the front that shows.
- Only tested: that other case, accents, hyphens or spacing don't disguise an answer, that it's
  hidden inside longer words too, and that nothing else is hidden.

**Filling in a card's blanks reproduces the source passage exactly.**

- Proved: cutting a chapter into words loses no character. Each passage, with its blanks and its •••
  filled in, is an unbroken run of those words, spaces and punctuation. Every group of highlights
  gets a card, whose passages cover them all.
- Only tested: where a passage starts and ends. That's finding the sentences, and pulling in the
  previous one after a word such as "it" or "they".

**Overlapping highlights on separate cards never leave half a word showing.**

- Proved: a card blanks all of every word that its highlights touch, whatever other cards there are,
  and no blank begins or ends inside a word.
- Only tested: what counts as one word beyond a run of letters and digits, as "don't" and "1,000" do
  and "dominance.2" doesn't.

**A card cut from a list has the list's lead-in, if there is one.**

- Proved: for each list that was found, a card with a highlight in it has the whole of the last
  sentence or heading before it. That's in a passage, so the rules above hold for it too.
- Only tested: finding the lists and their items, and what a lead-in pulls in.

It's also proved that linking and unlinking lose no highlight, that grading in practice loses no
card, and that the grid of printed cards has each back beside or behind its own front.

All that's drawn is only tested, and so are saving, undo, carrying highlights through an edit, the
size of printed type, and the sheets for cards that are too long for the grid.

## Lists

- An item begins at a line that opens with a marker and white space. A marker is a bullet
  (`• ◦ ▪ * - –`), or one or two digits or one small letter followed by "." or ")".
- A list is two or more items with no ordinary paragraph between them, though there may be blank
  lines. A list inside another is part of that one. A lone marked line is ordinary text.
- An item wraps as a paragraph does, and also onto a line that's indented to its first word. If a
  full line ends just as a sentence does, an unindented next line can't be told from a new
  paragraph. It's read as one, unless the list's numbering goes on below it and the full line has
  at most 100 characters.
- Each item begins its own line, though a blank that runs from one item into the next is one blank.
- A marker stays with its item's first sentence, but isn't one of its words. So "2. Executive" can
  be blanked whole, and "2. It failed" pulls in the sentence before.
- The lead-in is the sentence or heading just before the first item, and pulls in earlier sentences
  as any other does. A gap of one sentence after it is filled, and a longer one gets a dotted line.
  Extra sentences before an item first close that gap, and then go back past the lead-in.

## Footnote numbers

- A footnote number is one to three digits straight after a sentence's ".", "!" or "?", or after its
  closing quote or bracket, with white space or the text's end after them. So "it.2,3" has none.
- It's no part of the word before it. The sentence ends where it would without the number, keeps
  the number at its end, and can be blanked whole without it.
- Plain digits after the period of a number, an initial or a known abbreviation aren't one, so
  "7.4", "p.12" and "Fig.2" are each one word. Raised digits, as in "1789.¹²", are one there too.
- **A limit:** "1789.12" can't be told from a decimal, so it stays one word and doesn't end its
  sentence. The same goes for any word that ends in a digit, as in "CO2.3".
- A highlight that takes in a footnote number keeps it, and its words are hidden elsewhere on the
  card with or without the number.

## Where the brief was silent

- **What is "exact wording" inside a longer word?** An answer of four or more characters is hidden
  wherever it occurs, so "cell" hides "multicellular". A shorter one is hidden where a reader would
  notice it: "ion" hides "ions" and "RNA" hides "mRNA", but "ion" leaves "solution" showing.
- A hint belongs to a card, and linking two cards joins their hints.
- A highlight takes whole words, and a hyphenated word is one word. Each Chinese or Japanese
  character counts as a word.
- If a pulled-in sentence leans on another, that comes too, up to three in all. A sentence that's
  blanked whole gets both its neighbors. The pronouns and abbreviations are English.
- Linked highlights that are far apart get a passage each, with a dotted line between them.
- A card keeps the source's white space, but draws wrapped lines and runs of spaces as one space.
- Editing a chapter drops the highlights whose words changed, and says so. Undo brings them back.
- A printed card is 90 by 60 mm. One that won't fit at 8 points gets a sheet to itself. One that's
  longer than a page runs on, and then the page count and the two sides no longer match.

## The code

It's all in site/src, with each file's tests and styles beside it.

| Part | Files |
|-|-|
| Reading a chapter | `span`, `abbreviations`, `words`, `tokens`, `sentences`, `markers`, `lines`, `lists`, `paragraphs`, `source` |
| Cutting cards | `answer`, `cloze`, `context`, and `card`, which states the four rules |
| Other rules | `deck`, `chapter`, `revision`, `round`, `sheets`, `fitting` |
| State | `library`, `desk`, `pen`, `caret`, `modes`, `commands` |
| Views | `app`, and the files that it draws |

The page uses Stet's look, icons, panes, tabs, menus, dialogs, toasts, tooltips, shortcuts, file
button and undo. It leaves out extra/sortable, because cards stay in the chapter's order so that
they can be read beside it.
