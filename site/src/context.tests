import ./helpers { read_marked }

fn cut(marked: Str, margin: Margin = Margin {}) -> List<Text> {
  (source, highlights) = read_marked(marked)
  passages_around(source, highlights.reversed(), margin).map(span => source.text_in(span))
}

test "a sentence that stands alone is the whole passage" {
  expect cut("Paris rose. Italy <watched>. Rome slept.") == ["Italy watched."]
  expect cut("Paris rose. The king lost his <crown>.") == ["The king lost his crown."]
}

test "one that leans on the sentence before pulls that in" {
  opening = each(
    "It",
    "They",
    "“They’re",
    "This",
    "However,",
    "In July 1789, he",
    "The latter",
    "Two years later, she",
  )
  expect cut("Rome slept. Paris rose. {opening} <won>.") == ["Paris rose. {opening} won."]
}

test "a chain is followed back, over a paragraph break, for up to three sentences" {
  expect cut("Rome slept. Paris rose.\n\nIt grew. It <won>.") == ["Paris rose.\n\nIt grew. It won."]
  expect cut("Paris rose. It ate. It ran. It grew. It <won>.")
    == ["It ate. It ran. It grew. It won."]
}

test "the first sentence has nothing to pull in" {
  expect cut("It <rained>. Paris rose.") == ["It rained."]
  (source, highlights) = read_marked("It <rained>. They <ran>. Rome <slept>.")
  expect highlights.map(span => reason_to_pull_in(source, span)) == [none, "They", none]
}

test "a highlight over two sentences has both" {
  expect cut("Ann sat. Bo <ran. Cy> hid. Di won.") == ["Bo ran. Cy hid."]
}

test "highlights share a passage unless they're far apart" {
  expect cut("<Ann> sat. Bo ran. <Cy> hid. Di won.") == ["Ann sat. Bo ran. Cy hid."]
  expect cut("<Ann> sat. Bo ran. Cy hid. <Di> won.") == ["Ann sat.", "Di won."]
}

test "a margin adds sentences, as far as the chapter goes" {
  text = "Ann sat. Bo ran. He <hid>. Di won. Ed lost."
  expect cut(text, margin: Margin { after: 1 }) == ["Bo ran. He hid. Di won."]
  expect cut(text, margin: Margin { before: 9 }) == ["Ann sat. Bo ran. He hid."]
}

test "a sentence that's blanked whole gets its neighbors" {
  expect cut("Ann sat. Bo ran. <Cy> <hid>. Di won. Ed lost.") == ["Bo ran. Cy hid. Di won."]
  expect cut("<Cells>\nThey divide. Some die.") == ["Cells\nThey divide."]
}

test "each list that's highlighted brings its own lead-in" {
  expect cut("Foes:\n- Ann\n- Bo\n- Old <Cy>\n\nDi sat. Ed ran. Allies:\n- Flo\n- Gus\n- Big <Hal>")
    == ["Foes:", "- Old Cy", "Allies:", "- Big Hal"]
  expect cut("Foes:\n- Ann\n- Bo\n- Old <Cy\n\nDi> sat.") == ["Foes:", "- Old Cy\n\nDi sat."]
}

table Numbering  | markers: Str {
  bullets        | "• ◦ ▪ * - –"
  digits         | "7. 8. 9. 10. 11. 12."
  digits_closed  | "1) 2) 3) 4) 5) 6)"
  letters        | "a. b. c. d. e. f."
  letters_closed | "a) b) c) d) e) f)"
  bracketed      | "(g) (h) (i) (j) (k) (l)"
  capitals       | "A. B. C. D. E. F."
  small_roman    | "xv. xvi. xvii. xviii. xix. xx."
  roman          | "I. II. III. IV. V. VI."
}

// A bar divides sentences, and each sentence has one word that may be highlighted.
table LeadIn | sentences: Str {
  missing    | ""
  heading    | "<Causes>"
  colon      | "Rome <slept>.|France had <troubles>:"
  leaning    | "Rome <slept>.|France <fell>.|It had <troubles>."
  long_chain | "France <fell>.|It <ate>.|It <ran>.|It <grew>.|It had <troubles>:"
  full_line  | "Rome <slept>.|The historians of the next century agreed on these <causes>:"
}

table Wording | sentences: Str {
  one_word    | "<Taxes>"
  small       | "taxes <rose>"
  leaning     | "It <failed>."
  full_line   | "The crown had borrowed far more money than it could ever <repay>"
  wrapped     | "The crown had borrowed far more money than the bankers of old\nParis <had>."
  several     | "<Prices>.|Bread was\n<dear>.|Wages <fell>."
}

// One sentence of a made-up chapter, with the white space before it.
data Written { gap: Text, marker: Text = "", words: Text }

fn written(sentences: Str, gap: Str, marker: Str = "") -> List<Written> {
  var found = List<Written>()
  for words in sentences.split('|') {
    if words == "" { continue }
    found.push(
      if found.is_empty() { Written { gap, marker, words } } else { Written { gap: " ", words } }
    )
  }

  found
}

fn typed(chapter: [Written]) -> Text { chapter.map(it => it.gap + it.marker + it.words).join("") }

fn unmarked(chapter: [Written]) -> Text { typed(chapter).replace("<", "").replace(">", "") }

fn want(edit wanted: List<Int>, chapter: [Written], sentence: Int) {
  for at in reverse max(0, sentence - 3)..=sentence {
    wanted.push(at)
    if not chapter[at].words.starts_with("It ") { break }
  }
}

type MoreItems = List<Wording> where it.size <= 4

// The chapter is built from its sentences, so the test knows them without having to find them.
test "a card from any list has its own sentence, its lead-ins, what they lean on and no more" (
  lead_in: LeadIn,
  numbering: Numbering,
  items: (Wording, Wording, MoreItems),
  gaps: (u8, u8),
) {
  line_breaks: List<Text> = ["\n", "\n\n", "\n  ", " \r\n\t"]
  var chapter = written(lead_in.sentences, ""), item_ends = List<Int>()
  start = chapter.size
  markers = numbering.markers.words().list()
  for i, item in [items.0, items.1] + items.2 {
    gap = line_breaks[(if i == 0 { gaps.0 } else { gaps.1 }) % line_breaks.size]
    chapter += written(item.sentences, gap, marker: "{markers[i]} ")
    item_ends.push(chapter.size - 1)
  }

  // Each new bullet goes a level deeper. So does the second item, if it's indented another way.
  indents = [0, 0, 2, 4]
  is_shifted = indents[gaps.0 % indents.size] != indents[gaps.1 % indents.size]
  parents =
    item_ends[..if numbering == :bullets { item_ends.size } else if is_shifted { 1 } else { 0 }]

  chapter += written("Persia paid for the <fleet>.", "\n\n")
  for at, sentence in chapter {
    var wanted = List<Int>()
    want(edit wanted, chapter, at)
    if 0 < start <= at < chapter.size - 1 { want(edit wanted, chapter, start - 1) }
    for parent in parents {
      if parent < at < chapter.size - 1 { want(edit wanted, chapter, parent) }
    }

    if not sentence.words.has(' ') { wanted += [max(0, at - 1), at + 1] }
    wanted.sort()

    var expected = List<Text>(), from = wanted[0]
    for i, last in wanted {
      if wanted.get(i + 1) is some(next) and next - last <= 2 { continue }
      expected.push(unmarked(chapter[from..=last]).trim())
      from = wanted.get(i + 1) else break
    }

    expect cut(unmarked(chapter[..at]) + typed([sentence]) + unmarked(chapter[at + 1..]))
      == expected
  }
}

test "each word that refers back pulls in the sentence before" {
  words = """
    It Its They Their Them He His Him She Her This These That Those Such
    However Therefore Thus Hence Consequently Instead Nevertheless Then Here
    """
  for word in words.words() {
    expect cut("Rome slept. Paris rose. {word} <won>.") == ["Paris rose. {word} won."]
  }
}

test "after an opening phrase, a pronoun counts if it's among the first six words" {
  for opener in "In On At By For As After Before During When Once Because Although If And But Yet So".words() {
    (near, far) =
      ("{opener} one more long year they <won>.", "{opener} one more very long year they <won>.")
    expect cut("Paris rose. {near}")[0].starts_with("Paris")
    expect cut("Paris rose. {far}")[0].starts_with(opener)
  }
}

test "a card from a narrow column has its whole sentence, though a word is broken elsewhere" {
  sentence = "Soon after that day\nthe deputies were locked out by King\nLouis XVI, who feared the power of the\nThird Estate."
  opening = "The deputies who led the early revo-\nlution met in June."
  expect cut("{opening} {sentence.replace("Louis", "<Louis>")}") == [sentence]
}

test "a name or a date doesn't cut a card's sentence short" {
  expect cut("It was written by W. A. Mozart in <1791>.")
    == ["It was written by W. A. Mozart in 1791."]
  expect cut("War began on Apr. 12, <1861>, at Ft. Sumter.")
    == ["War began on Apr. 12, 1861, at Ft. Sumter."]
}

test "a label before “It” doesn't lose the sentence before" {
  expect cut("Rome slept. Paris rose. [3] It <won>.") == ["Paris rose. [3] It won."]
}

test "no label changes whether a sentence leans on the one before" {
  for name in ["1", "12", "2.3", "a", "B", "iv", "IX"] {
    for label in ["({name})", "[{name}]", "[{name}][4]"] {
      for (subject, leans) in [
        ("It", true), ("However, Lyon", true), ("In July they", true), ("Lyon", false),
      ] {
        expect cut("Paris rose. {label} {subject} <won>.")[0].starts_with("Paris") == leans
      }
    }
  }

  for label in ["1.", "b)", "B.", "12", "2,3"] {
    expect cut("Paris rose.\n\n{label} They <won>.")[0].starts_with("Paris")
  }

  expect cut("Paris rose. I then <won>.") == ["I then won."]
}

test "a list from a word processor or a slide has its lead-in" {
  for bullet in "●○■□◆‣►➢·\u{f0b7}\u{f0a7}".chars {
    expect cut("Foes:\n# Ann\n# Bo\n# Old <Cy>".replace("#", "{bullet}"))
      == ["Foes:", "{bullet} Old Cy"]
  }
}

type Pages = List<(u8, Bool)> where 1 <= it.size <= 8

// A "#" in the text stands for the turn of a page.
test "a card has just what it would if each page number were a blank line" (
  picks: Pages,
  clicked: u8,
  extra: (u8, u8),
) {
  rows: List<Text> = [
    "<Causes>",
    "Rome <slept>.",
    "It <grew>. They ate.",
    "The <Senate> met in the hall beside the",
    "people in their <assembly> on the Field of",
    "voted on the wars and <taxes> of the year.2",
    "<Mars>.",
    "1. Old <Athens>",
    "2. <Sparta>",
    "a) the crown had <borrowed> far more money than it could ever repay to the bankers of",
    "b) It <failed>.",
  ]
  var text = "#"
  for at, (pick, turns_page) in picks {
    row = rows[pick % rows.size]
    text.add(if at == clicked % picks.size { row } else { row.replace("<", "").replace(">", "") })
    text.add(if turns_page { "#" } else { "\n" })
  }

  margin = Margin { before: extra.0 % 3, after: extra.1 % 3 }
  expected = cut(text.replace("#", "\n\n"), margin: margin)
  for turn in ["\n\n214\n\n", "\n7\n", " \r\n\t38 \r\n\r\n", "\n\n99\n100\n"] {
    found = cut(text.replace("#", turn), margin: margin)
    expect found.map(passage => passage.replace(turn, "\n\n")) == expected
  }
}

test "a page number that's highlighted has a sentence on each side, and takes extra ones" {
  text = "Ann sat. Bo ran. He hid.\n\n<214>\n\nIt rained. Di won. Ed lost."
  expect cut(text) == ["He hid.\n\n214\n\nIt rained."]
  expect cut(text, margin: Margin { before: 1, after: 1 })
    == ["Bo ran. He hid.\n\n214\n\nIt rained. Di won."]
  (source, highlights) = read_marked(text)
  expect reason_to_pull_in(source, highlights[0]) is none
  for alone in ["<214>", "<214>\n\nIt rained.", "It rained.\n\n<214>"] {
    expect cut(alone) == [alone.replace("<214>", "214")]
  }
}

test "a number that shares its line is no page number" {
  for line in ["214 Rome", "Rome 214", "2 14", "214.", "-214", "21a"] {
    expect cut("Paris rose.\n\n{line}\n\nIt <won>.") == ["{line}\n\nIt won."]
  }
}

test "with no blank line around a page number, a sentence goes on from a comma too" {
  expect cut("The Senate met,\n214\nand it <voted>.") == ["The Senate met,\n214\nand it voted."]
}

test "a parent gives its last sentence, with what that leans on" {
  text = "• Rome slept. Paris rose. It had foes:\n◦ Ann\n◦ Bo\n◦ Old <Cy>"
  expect cut(text) == ["Paris rose. It had foes:", "◦ Old Cy"]
  expect cut(text.replace("It had", "Lyon had")) == ["Lyon had foes:", "◦ Old Cy"]
  expect cut(text.replace("◦ Bo\n", "")) == ["Paris rose. It had foes:\n◦ Ann\n◦ Old Cy"]
}

test "a highlight over two items, or linked ones, have the parents of both" {
  text = "• Foes\n◦ Ann\n◦ Bo\n◦ Old Cy\n• New allies\n◦ Di\n◦ Ed\n◦ Big Flo"
  expect cut(text.replace("Cy\n• New", "<Cy\n• New>")) == ["• Foes", "◦ Old Cy\n• New allies"]
  expect cut(text.replace("Ann", "Old <Ann>").replace("Flo", "<Flo>"))
    == ["• Foes\n◦ Old Ann", "• New allies", "◦ Big Flo"]
}

// The runs of these sentences, after any gap of just one has been filled.
fn runs_of(wanted: [Int]) -> List<(Int, Int)> {
  var runs = List<(Int, Int)>()
  for at in wanted.sorted() {
    if runs.last() is some((from, to)) and at - to <= 2 {
      runs[runs.size - 1] = (from, at)
    } else {
      runs.push((at, at))
    }
  }

  runs
}

type Branches = List<(u8, Wording)> where 2 <= it.size <= 9

// This adds extra sentences one at a time, each just before the highlight's own passage.
test "a card from lists inside lists has its parents, and extra sentences close the nearest gap" (
  lead_in: LeadIn,
  items: Branches,
  clicked: u8,
) {
  markers: List<Text> = ["• ", "1. ", "a) ", "◦ "]
  var chapter = written(lead_in.sentences, ""), open = List<Int>(), leads = List<List<Int>>()
  start = chapter.size
  for (depth, wording) in items {
    open.truncate(min(depth % markers.size, open.size))
    chapter += written(wording.sentences, "\n", marker: markers[open.size])
    while start + leads.size < chapter.size { leads.push(open) }
    open.push(chapter.size - 1)
  }

  at = start + clicked % leads.size
  var wanted = List<Int>()
  for sentence in leads[at - start] + [at, start - 1] { want(edit wanted, chapter, sentence) }
  if not chapter[at].words.has(' ') { wanted += [max(0, at - 1), min(at + 1, chapter.size - 1)] }

  marked = unmarked(chapter[..at]) + typed([chapter[at]]) + unmarked(chapter[at + 1..])
  for before in u8(0)..10 {
    runs = runs_of(wanted)
    expect cut(marked, margin: Margin { before })
      == runs.map(((from, to)) => Text(unmarked(chapter[from..=to]).trim()))
    wanted.push(max(0, runs[runs.size - 1].0 - 1))
  }
}
