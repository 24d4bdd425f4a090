import unicode
import ./context { Margin }
import ./helpers { drawn, drawn_body, drawn_card, letters_of, read_marked, respiration }
import ./outline { sections_of }

test "an answer is hidden in the pulled-in sentence, the topic and the hint" {
  card = drawn_card(
    "Rome slept. The Bastille stood. They took the <Bastille> in <1789>.",
    title: "France, 1789",
    hint: " think of BASTILLE Day ",
  )
  expect card.body == "The ~ stood. They took the _ in _."
  expect card.title == "France, ~"
  expect card.hint == "think of ~ Day"
}

test "overlapping highlights on separate cards leave whole words, in reading order" {
  var deck = Deck()
  _ = deck.add(Span { from: 13, to: 19 })
  _ = deck.add(Span { from: 6, to: 14 })
  cards = cut_cards(Source("The Tennis Court Oath held."), [], "", deck)
  expect cards.map(drawn_body) == ["The _ Oath held.", "The Tennis _ held."]
}

test "an item that's blanked whole has its lead-in and both neighbors" {
  expect drawn_card("Three branches share power:\n1. Legislative\n2. <Executive>\n3. Judicial").body
    == "Three branches share power:\n1. Legislative\n2. _\n3. Judicial"
}

test "a lead-in that's far from the item is a passage of its own" {
  text = """
    Cells divide. Mitosis has four stages:
    1) Chromosomes condense.
    2) Chromosomes line up.
    3) Chromatids part.
    4) Two <nuclei> form.
    """
  expect drawn_card(text).body == "Mitosis has four stages: … 4) Two _ form."
}

test "a lead-in pulls in what it leans on, and neither shows the answer" {
  text = "Rome grew. Blood is mostly plasma. It has two parts:\n• Living cells\n• Liquid <plasma>"
  expect drawn_card(text).body == "Blood is mostly ~. It has two parts:\n• Living cells\n• Liquid _"
  expect drawn_card("Kinds of rock\na) Lava\nb) Chalk\nc) Folded <rock>").body
    == "Kinds of ~ … c) Folded _"
}

test "a long item ends before the next one's marker" {
  opening = "Causes:\n1. The crown had borrowed far more money than it could ever repay\n2. The"
  rest = "failed in two years running and bread was very dear"
  expect drawn_card("{opening} <harvest> {rest}\n3. New ideas spread").body == "{opening} _ {rest}"
}

test "the paragraph after a list has no lead-in" {
  expect drawn_card("Two powers fought:\n1. Athens\n2. Sparta\n\nPersia paid for the <fleet>.").body
    == "Persia paid for the _."
}

test "a footnote number is no part of the word before it" {
  card = drawn_card(
    "Mendel studied dominance. He named it <d>ominance.2 Others forgot it.3",
    snaps: true,
  )
  expect card.sides() == ("Mendel studied ~. He named it _.2", "dominance")
}

test "a sentence ends with its footnote number" {
  text =
    "Paris rose in 1789.¹² The king said “I go.”13 He was caught at <Varennes>.¹⁴ War followed."
  expect drawn_card(text).body == "The king said “I go.”13 He was caught at _.¹⁴"
}

test "a decimal or a reference has no footnote number" {
  expect drawn_card("Blood has a pH of <7>.4 (Fig.2 Left, p.12 Top).", snaps: true).sides()
    == ("Blood has a pH of _ (Fig.2 Left, p.12 Top).", "7.4")
}

test "a lead-in and its items may have footnote numbers" {
  expect drawn_card(
    "Rome slept.1 Kings had foes.2\n1. Lords.3\n2. Popes.4\n3. <Towns>.5\n4. Peasants.6"
  ).body == "Kings had foes.2\n1. Lords.3\n2. Popes.4\n3. _.5\n4. Peasants.6"
}

test "a saved highlight that takes in a footnote number still hides its word" {
  expect drawn_card("Mendel studied dominance. He named it <dominance.2> Others forgot it.3").body
    == "Mendel studied ~. He named it _"
  expect drawn_card("Salt has ions. It loses an <ion.12>").body == "Salt has ~. It loses an _"
}

// These words are chosen to contain one another, and to end or lean on sentences.
const vocabulary: List<Text> = [
  "cell", "Cell", "cells", "excellent", "cell-wall", "wall", "wall’s", "It", "ion", "é", "Dr",
]

const separators: List<Text> = [
  " ", " ", ". ", ", ", "\n", "\n\n", "  ", " (", "", ".2 ", ".¹ ", "\n1. ", "\n• ",
]

fn plain(text: Str) -> Text {
  unicode.lower(text).words().list().map(word => "{word}").join(" ")
}

fn is_letter(c: Char?) -> Bool { c is some(letter) and unicode.is_letter(letter) }

fn is_in_word(c: Char) -> Bool { unicode.is_letter(c) or c is '-' | '’' }

// A short word at one end of several isn't there, if it's only a part of a longer word.
fn shows_in(front: Str, wording: Str) -> Bool {
  (chars, wanted) = (front.char_list(), wording.char_list())
  words = wanted.split_where(c => not is_in_word(c))
  is_short = [words[0], words[words.size - 1]].map(word => wording.has(' ') and word.size <= 3)
  any at in 0..chars.size {
    chars[at..].starts_with(wanted)
      and not (is_short[0] and is_letter(chars.get(at - 1)))
      and not (is_short[1] and is_letter(chars.get(at + wanted.size)))
  }
}

// This looks only at the characters, so it shares none of the code's ideas about tokens.
test "the three rules hold for the text that's drawn" (
  words: List<(u8, u8)>,
  strokes: List<(u8, u8, Bool)>,
) {
  text = words
    .map(((word, gap)) => vocabulary[word % vocabulary.size] + separators[gap % separators.size])
    .join("")
  source = Source(text)
  var deck = Deck()
  for (start, length, is_linked) in strokes {
    from = start % (text.size + 1)
    id = deck.add(source.snap(Span { from, to: from + 1 + length % 12 }) else continue)
    if is_linked { deck.link(0, id) }
  }

  deck.set_hint(0, text)
  for card in cut_cards(source, sections_of(source, []), text, deck) {
    headings = card.passages.map(passage => drawn(passage.headings)).join(" | ")
    passages = card.passages.map(passage => drawn(passage.cloze)).join(" … ")
    front = plain("{drawn(card.topic)} | {headings} | {passages} | {drawn(card.hint)}")
    for answer in card.answers {
      wording = plain(answer.text())
      if wording.char_list().count(unicode.is_letter) >= 4 { expect not shows_in(front, wording) }
      expect not unicode.split_where(front, c => not unicode.is_letter(c)).has(wording)
    }

    for passage in card.passages {
      pieces = passage.cloze.pieces.map(piece => piece.text().char_list())
      expect pieces.flatten() == text.char_list()[passage.span.from..passage.span.to]
      for i in 1..pieces.size {
        expect not (is_letter(pieces[i - 1].last()) and is_letter(pieces[i].first()))
      }
    }
  }
}

fn expect_a_card(text: Str, group: Group) {
  source = Source(text)
  card = Card(source, sections_of(source, []), text, group)
  expect card.passages.size > 0 and card.answers.size == group.highlights.size
}

// An answer of thousands of tokens takes over a second to hide in a text that only repeats one. So
// a text of any length gets a few highlights, and a short one gets hundreds.
type SmallGroup = Group where it.highlights.size <= 8
type ShortText = Text where it.size <= 200
type Hundreds = List<(u8, u8)> where 200 <= it.size <= 400

test "any saved highlight makes a card of any text" (text: Text, group: SmallGroup) {
  set_time_limit(120s)
  expect_a_card(text, group)
}

test "any number of saved highlights make a card of a short text" (
  text: ShortText,
  group: Group,
  more: Hundreds,
) {
  set_time_limit(120s)
  expect_a_card(text, group)

  // A drawn group is seldom large, and its highlights may all be past the text's end.
  inside = more.map(((start, length)) => {
    from = start % (text.char_count() + 1)
    Span { from, to: from + 1 + length % 16 }
  })

  expect_a_card(text, Group { ..group, highlights: group.highlights + inside })
}

// Any footnote number may stand at a #, and only a raised one at a ^.
const annotated: List<Text> = [
  "Mendel studied <d>ominance.#",
  "He named it <d>ominance.#",
  "<D>ominance.#",
  "Was it <d>ominance?#",
  "They cried “<D>ominance!”#",
  "(The idea was <M>endel’s.)#",
  "Peas have two forms (<a>lleles).#",
  "It showed in <5>0%.#",
  "Peas need <H>2O.#",
  "He wrote in <1>866.^ Nobody read it.#",
  "Peas have vitamin <C>.^ They keep well.#",
  "Bateson et al.^ <s>tudied peas.#",
  "“Why <p>eas?”# asked Dr.^ Unger.#",
]

const numbers: List<(Text, Text)> = [
  ("", ""),
  ("3", "³"),
  ("47", "⁴⁷"),
  ("934", "⁹³⁴"),
  ("⁷", "⁷"),
  ("3,4", "³,⁴"),
  ("4–7", "⁴–⁷"),
  ("3-9", "³⁻⁹"),
  ("3,47—49,934", "³˒⁴⁷⁻⁴⁹"),
  ("3\u{2011}7", "³-⁷"),
]

fn without_numbers(text: Str) -> Text {
  Text.from_chars(text.char_list().filter(c => not "3479³⁴⁷⁹,˒-\u{2011}–—⁻".char_list().has(c)))
}

type Sentences = List<(u8, u8, u8)> where 1 <= it.size <= 6

test "footnote numbers change nothing on a card, and stay with their sentences" (
  sentences: Sentences,
  clicked: u8,
) {
  gaps: List<Text> = [" ", "\n", "\n\n"]
  var text = ""
  for i, (sentence, number, gap) in sentences {
    (any_digits, raised) = numbers[number % numbers.size]
    words = annotated[sentence % annotated.size].replace("#", any_digits).replace("^", raised)
    text.add(gaps[gap % gaps.size])
    text.add(
      if i == clicked % sentences.size { words } else { words.replace("<", "").replace(">", "") }
    )
  }

  cut = drawn_card(text, snaps: true)
  (front, answer) = cut.sides()
  expect (without_numbers(front), answer) == drawn_card(without_numbers(text), snaps: true).sides()

  source = read_marked(text).0
  after = source.text.char_list().get(cut.card.passages[0].span.to)
  expect after is none | some(' ' | '\n')
  expect not source.paragraphs.any(paragraph => paragraph.is_heading)
}

test "a drag that takes in a bullet or a note still hides its word" {
  expect drawn_card(
    "Mitosis is one way:\n<• Mitosis> makes two\n• Meiosis makes four",
    snaps: true,
  ).body == "~ is one way:\n_ makes two"
  expect drawn_card("Mendel studied dominance. He named it <dominance¹> in 1866.", snaps: true).body
    == "Mendel studied ~. He named it _ in 1866."
}

test "a click on a word leaves out several footnote numbers, as it does one" {
  expect drawn_card("Mendel studied dominance. He named it <d>ominance.2,3", snaps: true).sides()
    == ("Mendel studied ~. He named it _.2,3", "dominance")
}

test "whatever is picked up around a term, the card hides just what the term alone would" {
  openings = ["", "• ", "- ", "* ", "2. ", "b) ", "**", "_", "1. **", "• “", "(b) ", "B) ", "XIV. "]
  endings = [
    "", "**", ":**", "_", "†", "¹²", ".2", ",2", ".”2", ".2,3", ".2–4", "²⁻⁴", ".²⁻⁴", ".2-4)",
    "[3]", ".[3][4]", ".2—4", ".2,4−6", ".²˒⁴",
  ]
  for term in ["mitosis", "ion", "Third Estate", "Apollo 440", "1789–1799"] {
    title = "The {term} of Apollo, in a solution, has 2 or 3 parts"
    for opening in openings {
      for ending in endings {
        // After a number, these can't be told from a decimal.
        if term[term.size - 1].is_digit() and ending.get(1) == '2' { continue }
        expect drawn_card("<{opening}{term}{ending}> Yes", snaps: true, title: title).title
          == "The ~ of Apollo, in a solution, has 2 or 3 parts"
      }
    }
  }
}

test "a short answer doesn't show in a range, or after a number" {
  expect drawn_card("Blood has a pH of <7.4>, in a range of 7.3-7.4.").body
    == "Blood has a pH of _, in a range of ~."
  expect drawn_card("Leaves give off <O2>, at 6O2 for each sugar.").body
    == "Leaves give off _, at ~ for each sugar."
}

test "a click on a formula or a broken word blanks all of it" {
  expect drawn_card("Water is <H>₂O.", snaps: true).sides() == ("Water is _.", "H₂O")
  expect drawn_card("The <m>ito- \nchondria make ATP.", snaps: true).body == "The _ make ATP."
}

const scraps: List<Text> = [
  " ",
  "\n",
  "-",
  "- \n ",
  "\n1. ",
  "● ",
  ".",
  ",",
  "[",
  "]",
  "*",
  "&",
  "2",
  "²",
  "₂",
  "⁻",
  "\u{301}",
  "A",
  "It",
  "ion",
]

// The proofs are only about calls that return, so this also looks for a panic.
test "any stroke over a jumble of notes and signs is the one blank of its card" (
  picks: List<u8>,
  start: u8,
  length: u8,
) {
  text = picks.map(pick => scraps[pick % scraps.size]).join("")
  source = Source(text)
  from = start % (text.char_count() + 1)
  highlight = source.snap(Span { from, to: from + 1 + length % 16 }) else return
  card = Card(source, sections_of(source, []), text, Group { id: 0, highlights: [highlight] })
  expect card.blanks().map(blank => blank.text()) == [source.text_in(highlight)]
}

test "an answer is hidden where it's both broken another way and lengthened or singular" {
  card = drawn_card(
    "Nerves have sodium–potassium pumps. This <sodium-potassium pump> uses ATP.",
    hint: "think of sodium potassium pumps",
  )
  expect card.body == "Nerves have ~. This _ uses ATP."
  expect card.hint == "think of ~"
  expect drawn_card("Plants have a cell wall. These <cell-walls> are rigid.").body
    == "Plants have a ~. These _ are rigid."
  expect drawn_card("In the <heat> he attacked.").body == "In the _ he attacked."
}

test "an item of several words, dragged over with its bullet, hides those words" {
  expect drawn_card(
    "The Krebs cycle follows glycolysis:\n<• Krebs cycle>\n• Electron transport"
  ).body == "The ~ follows glycolysis:\n_\n• Electron transport"
}

test "a sentence ends with several footnote numbers, as it does with one" {
  expect drawn_card("Peas vary.2,3 Mendel named it <dominance>.4–6 Others forgot it.").body
    == "Mendel named it _.4–6"
}

test "a list with bracketed, capital or Roman labels has its lead-in" {
  for markers in [
    "(a) (b) (c) (d)", "(1) (2) (3) (4)", "A. B. C. D.", "i. ii. iii. iv.", "I. II. III. IV.",
  ] {
    [a, b, c, d] = markers.words().list() else panic("there are four")
    items = "{a} An offer\n{b} Acceptance\n{c} Capacity\n{d} Lawful <consideration>"
    expect drawn_card("A contract needs four things:\n{items}").body
      == "A contract needs four things: … {d} Lawful _"
  }
}

test "paragraphs that open with initials aren't a list" {
  expect drawn_card(
    "Music changed.\n\nJ. S. Bach wrote fugues.\n\nW. A. Mozart wrote <operas>."
  ).body == "W. A. Mozart wrote _."
}

test "a highlight hides its words without its item's marker, but not without an initial" {
  (first, second) = each(("A.", "B."), ("I.", "II."), ("(a)", "(b)"), ("(xii)", "(xiii)"))
  expect drawn_card("Ways besides mitosis:\n<{first} Mitosis> makes two\n{second} Meiosis").body
    == "Ways besides ~:\n_ makes two"
  expect drawn_card("<E. coli> is a coliform.").body == "_ is a coliform."
}

test "a reference doesn't show where a longer word meets its footnote number" {
  expect drawn_card("cell <Fig.2 cell> config.2 cell").body == "cell _ ~"

  // One of up to three characters is found there no more than it would be by itself.
  expect drawn_card("cell <é.2 cell> cellé.2 cell").body == "cell _ cellé.2 cell"
  expect drawn_card("Read the config.2 It is in <Fig.2> too.").body == "Read the ~ It is in _ too."
}

test "a card goes past a page number for the sentence that it leans on, but not past a year" {
  text = "Rome grew. The Senate met daily.\n\n214\n\nIt controlled the <treasury>."
  expect drawn_card(text).body == "The Senate met daily.\n\n214\n\nIt controlled the _."
  expect drawn_card(text.replace("214", "1789")).body == "1789\n\nIt controlled the _."
}

test "a sentence goes on across a page number" {
  text = """
    The Senate met daily in the old hall beside the Forum and
    argued over the wars and taxes that were to be put to the

    214

    people in their <assembly> on the Field of Mars each year
    in the early spring.
    """
  expect drawn_card(text).body == text.replace("<assembly>", "_")
}

test "a list goes on across a page number" {
  expect drawn_card(
    "Four powers fought:\n1. Athens\n2. Sparta\n\n214\n\n3. Corinth\n4. Mighty <Thebes>"
  ).body == "Four powers fought: … 4. Mighty _"
}

test "a page number in an answer, or in a repeat of it, doesn't leave the repeat showing" {
  opening = "The deputies who met in the old hall at Versailles took the"
  turn = each("\n\n214\n\n", "\n7\n")
  broken = each("tennis{turn}court oath", "tennis court{turn}oath")
  whole = each("Tennis Court Oath", "tennis-court oaths")
  for (first, second) in [("<{broken}>", whole), (broken, "<{whole}>")] {
    expect drawn_card("{opening} {first}, or {second}.").body.replace("~", "_")
      == "{opening} _, or _."
  }
}

// The body of the card for these highlights in `respiration`.
fn respiration_body(words: [Str]) -> Text {
  var marked: Text = respiration
  for word in words {
    marked = marked.replace(word.replace("<", "").replace(">", ""), word)
  }

  drawn_card(marked, finds_sections: true).body
}

test "twins have the headings of their own sections" {
  expect respiration_body(["<two>"]) == "[7.1 Glycolysis › Products] The net gain is _ ATP."
  expect respiration_body(["<one>"]) == "[7.2 The Krebs Cycle › Products] The net gain is _ ATP."
  expect respiration_body(["<energy>"]) == "Cells need _."
}

test "a heading hides the answer, and isn't repeated if a passage has it whole" {
  expect respiration_body(["<Glycolysis> yields"]) == "[7.1 ~ › Products] _ yields pyruvate."
  expect respiration_body(["<matrix>"]) == "7.2 The Krebs Cycle\n\nIt runs in the _."
  expect drawn_card("7.1 Rome\n\nPay\n\nIt was <salt>.", finds_sections: true).body
    == "[7.1 Rome] Pay\n\nIt was _."
}

test "each heading comes once, above the first passage that it leads to" {
  expect respiration_body(["<cytoplasm>", "<heat>"])
    == "[7.1 Glycolysis] The pathway runs in the _. … [Products] Some _ is lost."
  expect drawn_card(
    "# Rome\n\nSo. Foes:\n1. Gauls\n2. Goths\n3. The <Huns>",
    finds_sections: true,
  ).body == "[Rome] Foes: … 3. The _"
}

test "Markdown's headings lose their signs" {
  text = "# Rome\n\n## Army\n\nPay\n\nSoldiers got salt.\n\n## Law\n\nThe code had twelve tables."
  expect drawn_card(text.replace("salt", "<salt>"), finds_sections: true).body
    == "[Rome › Army › Pay] Soldiers got _."
  expect drawn_card(text.replace("twelve", "<twelve>"), finds_sections: true).body
    == "[Rome › Law] The code had _ tables."
}

test "a highlight that runs into another section has both, but context that does has not" {
  text = "Army\n\nMen marched. Pay was salt.\n\nLaw\n\nIt had tables."
  expect drawn_card(text.replace("salt.\n\nLaw", "<salt.\n\nLaw>"), finds_sections: true).body
    == "[Army] Pay was _"
  expect drawn_card(text.replace("tables", "<tables>"), finds_sections: true, margin: Margin {
    before: 1,
  }).body == "Pay was salt.\n\nLaw\n\nIt had _."
}

test "a heading that a passage has only a part of is given in full" {
  text = "Men ate salt.\n\nPart two. Roman law\n\nSo. Ok. Scribes cut tables."
  expect drawn_card(text.replace("Roman", "<Roman>"), finds_sections: true).body
    == "[Part two. ~ law] _ law"
  expect drawn_card(
    text.replace("salt", "<salt>").replace("cut", "<cut>"),
    finds_sections: true,
    margin: Margin { after: 1 },
  ).body == "Men ate _.\n\nPart two. … [Part two. Roman law] Scribes _ tables."
}

test "an answer doesn't show by running from one heading into the next" {
  expect drawn_card("# File\n\n## Save\n\nPick <File › Save> now.", finds_sections: true).body
    == "[~] Pick _ now."
}

type Parts = List<(u8, Bool)> where 1 <= it.size <= 14

// The chapter is built from its paragraphs, so the test knows their levels without having to guess.
test "a card names, once and in order, just the headings that its highlights are under" (
  parts: Parts,
) {
  var text = "", open = List<(Int, Text)>(), expected = List<Text>()
  for at, (pick, is_marked) in parts {
    level = Int(pick % 6) + 1
    if level <= 3 {
      open.retain(heading => heading.0 < level)
      open.push((level, "Head{at}x"))
    }

    word = if is_marked { "<Word{at}x>" } else { "Word{at}x" }
    text.add(
      if level <= 3 { "{"#".repeat(level)} Head{at}x {word}\n\n" } else { "Men ate {word}.\n\n" }
    )
    if is_marked {
      for (_, name) in open { expected.push_unique(name) }
    }
  }

  if not text.has('<') { return }
  card = drawn_card(text, finds_sections: true).card
  above = card.passages.flat_map(passage => tokenize(drawn(passage.headings)))
  expect above.map(token => token.text).filter(word => word.starts_with("Head"))
    == expected.filter(name => not card.passages.any(it => drawn(it.cloze).contains(name)))
}

test "an inner item has its parent, by its bullet or by its indent" {
  text = "Fermentation has two kinds:\n• Lactic\n◦ In muscle\n◦ No gas\n• Alcoholic\n◦ In <yeast>"
  expect drawn_card(text).body == "Fermentation has two kinds: … • Alcoholic\n◦ In _"
  expect drawn_card(text.replace("◦", "  •")).body
    == "Fermentation has two kinds: … • Alcoholic\n  • In _"
  expect drawn_card(text.replace("◦", "•")).body == "Fermentation has two kinds: … • In _"
}

test "it has its parents all the way out, and an outer item has none" {
  text = """
    Know these:
    1. Torts
    2. Crimes
    3. A contract needs:
    (a) An offer
    (b) Acceptance
    (c) Capacity
    (i) Full age
    (ii) Sound mind
    4. Living trusts
    """
  expect drawn_card(text.replace("age", "<age>")).body
    == "Know these: … 3. A contract needs: … (c) Capacity\n(i) Full _"
  expect drawn_card(text.replace("trusts", "<trusts>")).body == "Know these: … 4. Living _"
}

test "a label hides an answer that's any part of it, but not a digit of a longer number" {
  for (answer, front) in [
    ("3", "Card ~ of 12"),
    ("12", "Card 3 of ~"),
    ("cards", "~ 3 of 12"),
    ("car", "~ 3 of 12"),
    ("of", "Card 3 ~ 12"),
    ("3 of 12", "Card ~"),
    ("1", "Card 3 of 12"),
    ("2", "Card 3 of 12"),
    ("cardiac", "Card 3 of 12"),
  ] {
    (source, highlights) = read_marked("She said <{answer}> twice.")
    card = Card(source, [], "", Group { id: 0, highlights }, label: Label { number: 3, total: 12 })
    expect drawn(card.front_label()) == front
  }
}

test "emphasis, a quote mark or a note between its words doesn't leave an answer showing" {
  expect drawn_card(
    "The *<lac* operon> controls how lactose is used.",
    snaps: true,
    title: "The lac operon",
    hint: "The lac operon",
  ).front() == ("The ~", "The *_ controls how lactose is used.", "The ~")
  expect drawn_card(
    "The “<Glorious” Revolution> came in 1688.",
    snaps: true,
    title: "The Glorious Revolution",
  ).title == "The ~"
  expect drawn_card("The <Krebs[3] cycle> is slow, so the Krebs cycle limits it.", snaps: true)
      .sides()
    == ("The _ is slow, so the ~ limits it.", "Krebs[3] cycle")
  expect drawn_card(
    "The <Krebs cycle> is slow, so the **Krebs** cycle limits it.",
    snaps: true,
  ).body == "The _ is slow, so the **~ limits it."
}

test "nor does a mark at its end, though a sign that's part of it still counts" {
  expect drawn_card(
    "Cells grow.\n\n<## Mitosis>\n\nMitosis makes two cells.",
    snaps: true,
    title: "Mitosis",
    hint: "mitosis",
  ).front() == ("~", "Cells grow.\n\n_\n\n~ makes two cells.", "~")
  expect drawn_card("Call <`malloc`> first, since malloc returns a pointer.", snaps: true).sides()
    == ("Call _ first, since ~ returns a pointer.", "`malloc`")
  expect drawn_card("<Tylenol®> is sold widely, and Tylenol is cheap.", snaps: true).body
    == "_ is sold widely, and ~ is cheap."
  expect drawn_card("有<叶绿体、>线粒体，叶绿体是绿的。", snaps: true).body
    == "有_线粒体，~是绿的。"
  expect drawn_card("<C#> is not C.", snaps: true).body == "_ is not C."
}

// What may come before a word and after it, and be no part of the wording.
const wrappings: List<(Text, Text)> = [
  ("", ""), ("*", "*"), ("**", "**"), ("_", "_"), ("***", "***"), ("`", "`"), ("“", "”"),
  ("\"", "\""), ("‘", "’"), ("'", "'"), ("« ", " »"), ("„", "“"), ("**“", "”**"), ("", "®"),
  ("", "™"), ("", "†"), ("", "[3]"), ("", " [3, 4]"), ("", "[3–4][9]"), ("", "[^3]"), ("", "³⁴"),
  ("", "³,⁴"), ("*", "*³"), ("「", "」"), ("《", "》"), ("（", "）"), ("", "、"), ("", "，"),
  ("", "・"), ("\n## ", ""), ("\n# ", " #\n"),
]

// Each answer, and some ways in which it may be repeated.
const repeated: List<(Text, List<Text>)> = [
  ("Krebs cycle", ["Krebs cycle", "KREBS cycles", "Krebs-cycle", "anti-Krebs cycle", "Krebscycle"]),
  ("cell walls", ["cell wall", "cells walls", "multicell walls"]),
  ("Little Ice Age", ["little ice age", "Little-Ice ages"]),
  ("Newton’s laws", ["Newton's laws"]),
  ("Newton’s law 2", ["Newton's law 2"]),
  ("vitamin C", ["vitamin C", "vitamins C"]),
  ("Apollo 11 crew", ["Apollo 11 crew"]),
  ("pH 7", ["pH 7", "pH7"]),
  ("ion", ["ion", "ions"]),
  ("叶绿 体", ["叶 绿体", "叶绿体"]),
]

type Wrappings = List<u8> where it.size == 3

fn wrapped(words: Str, picks: Wrappings) -> Text {
  var text = ""
  for at, word in words.words().list() {
    (opening, closing) = wrappings[picks[at] % wrappings.size]

    // After a word as short as the "mc" of "mc²", a raised number is a power.
    is_power = word.size < 3 and closing.starts_with("³")
    text.add(" {opening}{word}{if is_power { "" } else { closing }}")
  }

  text
}

test "no marks around the words of an answer, or of its repeat, leave any of those showing" (
  in_answer: Wrappings,
  in_repeat: Wrappings,
) {
  for (answer, repeats) in repeated {
    for repeat in repeats {
      other = "Ask{wrapped(repeat, in_repeat)} now"
      (title, _, hint) = drawn_card(
        "Say<{wrapped(answer, in_answer)}> twice.",
        snaps: true,
        title: other,
        hint: other,
      ).front()
      expect letters_of(title) == "Asknow" and letters_of(hint) == "Asknow"
    }
  }
}

test "an apostrophe is neither a quote mark nor hidden by one" {
  for marked in ["<**Newton**'s laws>", "<‘Newton’s’ laws>", "‘<Newton’s laws>’"] {
    expect drawn_card(
      "Learn {marked}.",
      snaps: true,
      title: "Newton’s laws",
      hint: "*Newton*’s laws",
    ).front() is ("~", _, "*~")
  }
}

test "a footnote number between two sentences of an answer is a mark too" {
  expect drawn_card(
    "He said <“I came.”2 I saw>.",
    snaps: true,
    title: "I came. I saw",
    hint: "I came.3,4 I saw",
  ).front() is ("~", _, "~")
}

test "a number that has a line to itself may still be a word of a repeat with marks" {
  expect drawn_card("The <Apollo 11 crew> met the *Apollo*\n11\ncrew.").body == "The _ met the *~."
}

test "a marker inside emphasis, or after a heading's signs, is still no part of the term" {
  marked = each("<## 1. Mitosis>", "<**1. Mitosis**>", "<**1.** Mitosis>", "<#Mitosis>")
  expect drawn_card("Cells grow.\n\n{marked}\n\nSo.", snaps: true, title: "Mitosis").title == "~"
}

test "a sign that's part of a term is no mark" {
  for (term, other) in [
    ("C#", "C"), ("F# minor", "F minor"), ("50%", "50"), ("50％", "50"), ("C++", "C"), ("$5", "5"),
    ("#1 hit", "1 hit"), ("#include", "include"), ("2*3", "23"), ("2 * 3", "2 3"), ("a*b", "ab"),
    ("A* search", "a search"), ("5' end", "5 end"), ("f'(x)", "f(x)"), ("x² + 1", "x + 1"),
    ("¹⁴C", "C"), ("N·m", "Nm"), ("in [0, 1] too", "in too"), ("cell, wall", "cell wall"),
  ] {
    expect drawn_card("<{term}> is one.", snaps: true, title: "{other}; {term}").title
      == "{other}; ~"
    if not term.contains(other) {
      expect drawn_card("Say <{other}>.", snaps: true, title: "Ask {term}").title != "Ask ~"
    }
  }
}

test "an answer doesn't show in a heading that's on two lines" {
  heading = "7.2 The French\nRevolution"
  expect drawn_card(
    "{heading}\n\nFrance was poor. The <French Revolution> began in 1789.",
    finds_sections: true,
  ).body == "[7.2 The ~] The _ began in 1789."
  expect drawn_card("{heading}\n\nIt is called the <French Revolution>.", finds_sections: true).body
    == "[7.2 The ~] ~\n\nIt is called the _."
}

type Breaks = List<u8> where it.size == 3

// This reads the front as a student would, from top to bottom, and knows nothing of its parts.
test "however an answer is broken over headings, it can't be read down the front" (
  breaks: Breaks,
  is_linked: Bool,
  pulls_in: Bool,
  before: u8,
  after: u8,
) {
  gaps: List<Text> = [" ", "\n", "\n\n", "\n## ", "\n\n## ", "\n\n### "]
  var text = "So. Men ate {if is_linked { "<salt>" } else { "salt" }}.\n\n# Great"
  for at, word in ["Northern", "Trade", "War"] { text.add("{gaps[breaks[at] % gaps.size]}{word}") }
  text.add(
    "\n\n{if pulls_in { "It was" } else { "Ships sank. Men call" }} the <great northern trade war>."
  )

  front = drawn_card(text, finds_sections: true, margin: Margin {
    before: before % 4,
    after: after % 4,
  }).body

  expect not letters_of(front).lower_ascii().contains("greatnortherntradewar")
}

test "a short word in an answer doesn't hide other words that happen to have its letters" {
  for marked in [
    "Some white blood cells make antibodies, and are called <B cells>.",
    "Scurvy is a vitamin deficiency, and this vitamin cures it: <vitamin C>.",
    "<World War I> led to World War II.",
  ] {
    expect not drawn_card(marked).body.has('~')
  }

  expect drawn_card("A <T cell> kills the cell, as all T cells and T-cells do.").body
    == "A _ kills the cell, as all ~ and ~ do."
  expect drawn_card("The last <Ice Age> was one of many ice ages.").body
    == "The last _ was one of many ~."
}

test "a wrapped line that opens with a sign has the start of its sentence" {
  for sentence in [
    "A neuron that is at rest holds its membrane at a potential of about\n-70 <millivolts> until a signal arrives.",
    "The bacterium that is most often used in the teaching laboratory is\n*<Escherichia coli>*, which lives in the gut.",
    "The one organelle that makes most of the ATP in a cell\n– the <mitochondrion> – has two membranes.",
  ] {
    cut = drawn_card("{each("", "Cells divide. ")}{sentence}", snaps: true)
    expect cut.body == "{sentence.cut('<').0}_{sentence.cut_last('>').1 else ""}"
    expect cut.card.passages[0].breaks.is_empty()
  }
}

test "a list whose items have those signs is still a list" {
  opening = "Causes:\n- The crown had borrowed far more money than it could ever repay\n- The"
  cut = drawn_card("{opening} <harvest> failed\n- New ideas spread", snaps: true)
  expect cut.body == "{opening} _ failed" and cut.card.passages[0].breaks.size == 2
}
