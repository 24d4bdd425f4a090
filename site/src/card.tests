import unicode
import ./context { Margin }
import ./helpers { read_marked, respiration }
import ./outline { sections_of }

// A blank to answer is written as _, and a hidden repeat as ~.
fn Cloze.front(self) -> Text {
  @pieces
    .map(piece => match piece.role {
      :shown => piece.text()
      :answer => "_"
      :repeat => "~"
    })
    .join("")
}

fn Card.front(self) -> Text { @passages.map(passage => passage.cloze.front()).join(" … ") }

test "an answer is hidden in the pulled-in sentence, the topic and the hint" {
  (source, highlights) =
    read_marked("Rome slept. The Bastille stood. They took the <Bastille> in <1789>.")
  card =
    Card(source, [], "France, 1789", Group { id: 0, highlights, hint: " think of BASTILLE Day " })
  expect card.front() == "The ~ stood. They took the _ in _."
  expect card.topic.front() == "France, ~"
  expect card.hint.front() == "think of ~ Day"
}

test "overlapping highlights on separate cards leave whole words, in reading order" {
  var deck = Deck()
  _ = deck.add(Span { from: 13, to: 19 })
  _ = deck.add(Span { from: 6, to: 14 })
  cards = cut_cards(Source("The Tennis Court Oath held."), [], "", deck)
  expect cards.map(card => card.front()) == ["The _ Oath held.", "The Tennis _ held."]
}

fn front_of(marked: Str) -> Text {
  (source, highlights) = read_marked(marked)
  Card(source, [], "", Group { id: 0, highlights }).front()
}

test "an item that's blanked whole has its lead-in and both neighbors" {
  expect front_of("Three branches share power:\n1. Legislative\n2. <Executive>\n3. Judicial")
    == "Three branches share power:\n1. Legislative\n2. _\n3. Judicial"
}

test "a lead-in that's far from the item is a passage of its own" {
  text = """
    Cells divide. Mitosis has four stages:
    1) Chromosomes condense.
    2) Chromosomes line up.
    3) Chromatids part.
    4) Two <nuclei> form.
    """
  expect front_of(text) == "Mitosis has four stages: … 4) Two _ form."
}

test "a lead-in pulls in what it leans on, and neither shows the answer" {
  text = "Rome grew. Blood is mostly plasma. It has two parts:\n• Living cells\n• Liquid <plasma>"
  expect front_of(text) == "Blood is mostly ~. It has two parts:\n• Living cells\n• Liquid _"
  expect front_of("Kinds of rock\na) Lava\nb) Chalk\nc) Folded <rock>")
    == "Kinds of ~ … c) Folded _"
}

test "a long item ends before the next one's marker" {
  opening = "Causes:\n1. The crown had borrowed far more money than it could ever repay\n2. The"
  rest = "failed in two years running and bread was very dear"
  expect front_of("{opening} <harvest> {rest}\n3. New ideas spread") == "{opening} _ {rest}"
}

test "the paragraph after a list has no lead-in" {
  expect front_of("Two powers fought:\n1. Athens\n2. Sparta\n\nPersia paid for the <fleet>.")
    == "Persia paid for the _."
}

// The card that a stroke over the marked letters makes.
fn stroked(marked: Str) -> Card {
  (source, strokes) = read_marked(marked)
  Card(source, [], "", Group {
    id: 0,
    highlights: strokes.filter_map(stroke => source.snap(stroke)),
  })
}

fn Card.sides(self) -> (Text, Text) { (@front(), @answers.map(answer => answer.text()).join("|")) }

test "a footnote number is no part of the word before it" {
  card = stroked("Mendel studied dominance. He named it <d>ominance.2 Others forgot it.3")
  expect card.sides() == ("Mendel studied ~. He named it _.2", "dominance")
}

test "a sentence ends with its footnote number" {
  text =
    "Paris rose in 1789.¹² The king said “I go.”13 He was caught at <Varennes>.¹⁴ War followed."
  expect front_of(text) == "The king said “I go.”13 He was caught at _.¹⁴"
}

test "a decimal or a reference has no footnote number" {
  expect stroked("Blood has a pH of <7>.4 (Fig.2 Left, p.12 Top).").sides()
    == ("Blood has a pH of _ (Fig.2 Left, p.12 Top).", "7.4")
}

test "a lead-in and its items may have footnote numbers" {
  expect front_of(
    "Rome slept.1 Kings had foes.2\n1. Lords.3\n2. Popes.4\n3. <Towns>.5\n4. Peasants.6"
  ) == "Kings had foes.2\n1. Lords.3\n2. Popes.4\n3. _.5\n4. Peasants.6"
}

test "a saved highlight that takes in a footnote number still hides its word" {
  expect front_of("Mendel studied dominance. He named it <dominance.2> Others forgot it.3")
    == "Mendel studied ~. He named it _"
  expect front_of("Salt has ions. It loses an <ion.12>") == "Salt has ~. It loses an _"
}

// These words are chosen to contain one another, and to end or lean on sentences.
const vocabulary: List<Text> = [
  "cell", "Cell", "cells", "excellent", "cell-wall", "wall", "wall’s", "It", "ion", "é", "Dr",
]

const separators: List<Text> = [
  " ", " ", ". ", ", ", "\n", "\n\n", "  ", " (", "", ".2 ", ".¹ ", "\n1. ", "\n• ",
]

fn plain(text: Str) -> Text {
  unicode.lower(text).words().list().map(word => "{word}").join(" ")
}

fn is_letter(c: Char?) -> Bool { c is some(letter) and unicode.is_letter(letter) }

fn is_in_word(c: Char) -> Bool { unicode.is_letter(c) or c is '-' | '’' }

// A short word at one end of several isn't there, if it's only a part of a longer word.
fn shows_in(front: Str, wording: Str) -> Bool {
  (chars, wanted) = (front.char_list(), wording.char_list())
  words = wanted.split_where(c => not is_in_word(c))
  is_short = [words[0], words[words.size - 1]].map(word => wording.has(' ') and word.size <= 3)
  any at in 0..chars.size {
    chars[at..].starts_with(wanted)
      and not (is_short[0] and is_letter(chars.get(at - 1)))
      and not (is_short[1] and is_letter(chars.get(at + wanted.size)))
  }
}

// This looks only at the characters, so it shares none of the code's ideas about tokens.
test "the three rules hold for the text that's drawn" (
  words: List<(u8, u8)>,
  strokes: List<(u8, u8, Bool)>,
) {
  text = words
    .map(((word, gap)) => vocabulary[word % vocabulary.size] + separators[gap % separators.size])
    .join("")
  source = Source(text)
  var deck = Deck()
  for (start, length, is_linked) in strokes {
    from = start % (text.size + 1)
    id = deck.add(source.snap(Span { from, to: from + 1 + length % 12 }) else continue)
    if is_linked { deck.link(0, id) }
  }

  deck.set_hint(0, text)
  for card in cut_cards(source, sections_of(source, []), text, deck) {
    headings = card.passages.map(passage => passage.headings.front()).join(" | ")
    front = plain("{card.topic.front()} | {headings} | {card.front()} | {card.hint.front()}")
    for answer in card.answers {
      wording = plain(answer.text())
      if wording.char_list().count(unicode.is_letter) >= 4 { expect not shows_in(front, wording) }
      expect not unicode.split_where(front, c => not unicode.is_letter(c)).has(wording)
    }

    for passage in card.passages {
      pieces = passage.cloze.pieces.map(piece => piece.text().char_list())
      expect pieces.flatten() == text.char_list()[passage.span.from..passage.span.to]
      for i in 1..pieces.size {
        expect not (is_letter(pieces[i - 1].last()) and is_letter(pieces[i].first()))
      }
    }
  }
}

fn expect_a_card(text: Str, group: Group) {
  source = Source(text)
  card = Card(source, sections_of(source, []), text, group)
  expect card.passages.size > 0 and card.answers.size == group.highlights.size
}

// An answer of thousands of tokens takes over a second to hide in a text that only repeats one. So
// a text of any length gets a few highlights, and a short one gets hundreds.
type SmallGroup = Group where it.highlights.size <= 8
type ShortText = Text where it.size <= 200
type Hundreds = List<(u8, u8)> where 200 <= it.size <= 400

test "any saved highlight makes a card of any text" (text: Text, group: SmallGroup) {
  set_time_limit(120s)
  expect_a_card(text, group)
}

test "any number of saved highlights make a card of a short text" (
  text: ShortText,
  group: Group,
  more: Hundreds,
) {
  set_time_limit(120s)
  expect_a_card(text, group)

  // A drawn group is seldom large, and its highlights may all be past the text's end.
  inside = more.map(((start, length)) => {
    from = start % (text.char_count() + 1)
    Span { from, to: from + 1 + length % 16 }
  })

  expect_a_card(text, Group { ..group, highlights: group.highlights + inside })
}

// Any footnote number may stand at a #, and only a raised one at a ^.
const annotated: List<Text> = [
  "Mendel studied <d>ominance.#",
  "He named it <d>ominance.#",
  "<D>ominance.#",
  "Was it <d>ominance?#",
  "They cried “<D>ominance!”#",
  "(The idea was <M>endel’s.)#",
  "Peas have two forms (<a>lleles).#",
  "It showed in <5>0%.#",
  "Peas need <H>2O.#",
  "He wrote in <1>866.^ Nobody read it.#",
  "Peas have vitamin <C>.^ They keep well.#",
  "Bateson et al.^ <s>tudied peas.#",
  "“Why <p>eas?”# asked Dr.^ Unger.#",
]

const numbers: List<(Text, Text)> = [
  ("", ""),
  ("3", "³"),
  ("47", "⁴⁷"),
  ("934", "⁹³⁴"),
  ("⁷", "⁷"),
  ("3,4", "³,⁴"),
  ("4–7", "⁴–⁷"),
  ("3-9", "³⁻⁹"),
  ("3,47—49,934", "³˒⁴⁷⁻⁴⁹"),
  ("3\u{2011}7", "³-⁷"),
]

fn without_numbers(text: Str) -> Text {
  Text.from_chars(text.char_list().filter(c => not "3479³⁴⁷⁹,˒-\u{2011}–—⁻".char_list().has(c)))
}

type Sentences = List<(u8, u8, u8)> where 1 <= it.size <= 6

test "footnote numbers change nothing on a card, and stay with their sentences" (
  sentences: Sentences,
  clicked: u8,
) {
  gaps: List<Text> = [" ", "\n", "\n\n"]
  var text = ""
  for i, (sentence, number, gap) in sentences {
    (any_digits, raised) = numbers[number % numbers.size]
    words = annotated[sentence % annotated.size].replace("#", any_digits).replace("^", raised)
    text.add(gaps[gap % gaps.size])
    text.add(
      if i == clicked % sentences.size { words } else { words.replace("<", "").replace(">", "") }
    )
  }

  card = stroked(text)
  (front, answer) = card.sides()
  expect (without_numbers(front), answer) == stroked(without_numbers(text)).sides()

  source = read_marked(text).0
  after = source.text.char_list().get(card.passages[0].span.to)
  expect after is none | some(' ' | '\n')
  expect not source.paragraphs.any(paragraph => paragraph.is_heading)
}

test "a drag that takes in a bullet or a note still hides its word" {
  expect stroked("Mitosis is one way:\n<• Mitosis> makes two\n• Meiosis makes four").front()
    == "~ is one way:\n_ makes two"
  expect stroked("Mendel studied dominance. He named it <dominance¹> in 1866.").front()
    == "Mendel studied ~. He named it _ in 1866."
}

test "a click on a word leaves out several footnote numbers, as it does one" {
  expect stroked("Mendel studied dominance. He named it <d>ominance.2,3").sides()
    == ("Mendel studied ~. He named it _.2,3", "dominance")
}

test "whatever is picked up around a term, the card hides just what the term alone would" {
  openings = ["", "• ", "- ", "* ", "2. ", "b) ", "**", "_", "1. **", "• “", "(b) ", "B) ", "XIV. "]
  endings = [
    "", "**", ":**", "_", "†", "¹²", ".2", ",2", ".”2", ".2,3", ".2–4", "²⁻⁴", ".²⁻⁴", ".2-4)",
    "[3]", ".[3][4]", ".2—4", ".2,4−6", ".²˒⁴",
  ]
  for term in ["mitosis", "ion", "Third Estate", "Apollo 440", "1789–1799"] {
    title = "The {term} of Apollo, in a solution, has 2 or 3 parts"
    for opening in openings {
      for ending in endings {
        // After a number, these can't be told from a decimal.
        if term[term.size - 1].is_digit() and ending.get(1) == '2' { continue }
        (source, strokes) = read_marked("<{opening}{term}{ending}> Yes")
        highlights = strokes.filter_map(stroke => source.snap(stroke))
        expect Card(source, [], title, Group { id: 0, highlights }).topic.front()
          == "The ~ of Apollo, in a solution, has 2 or 3 parts"
      }
    }
  }
}

test "a short answer doesn't show in a range, or after a number" {
  expect front_of("Blood has a pH of <7.4>, in a range of 7.3-7.4.")
    == "Blood has a pH of _, in a range of ~."
  expect front_of("Leaves give off <O2>, at 6O2 for each sugar.")
    == "Leaves give off _, at ~ for each sugar."
}

test "a click on a formula or a broken word blanks all of it" {
  expect stroked("Water is <H>₂O.").sides() == ("Water is _.", "H₂O")
  expect stroked("The <m>ito- \nchondria make ATP.").front() == "The _ make ATP."
}

const scraps: List<Text> = [
  " ",
  "\n",
  "-",
  "- \n ",
  "\n1. ",
  "● ",
  ".",
  ",",
  "[",
  "]",
  "*",
  "&",
  "2",
  "²",
  "₂",
  "⁻",
  "\u{301}",
  "A",
  "It",
  "ion",
]

// The proofs are only about calls that return, so this also looks for a panic.
test "any stroke over a jumble of notes and signs is the one blank of its card" (
  picks: List<u8>,
  start: u8,
  length: u8,
) {
  text = picks.map(pick => scraps[pick % scraps.size]).join("")
  source = Source(text)
  from = start % (text.char_count() + 1)
  highlight = source.snap(Span { from, to: from + 1 + length % 16 }) else return
  card = Card(source, sections_of(source, []), text, Group { id: 0, highlights: [highlight] })
  expect card.blanks().map(blank => blank.text()) == [source.text_in(highlight)]
}

test "an answer is hidden where it's both broken another way and lengthened or singular" {
  (source, highlights) =
    read_marked("Nerves have sodium–potassium pumps. This <sodium-potassium pump> uses ATP.")
  card = Card(source, [], "", Group { id: 0, highlights, hint: "think of sodium potassium pumps" })
  expect card.front() == "Nerves have ~. This _ uses ATP."
  expect card.hint.front() == "think of ~"
  expect front_of("Plants have a cell wall. These <cell-walls> are rigid.")
    == "Plants have a ~. These _ are rigid."
  expect front_of("In the <heat> he attacked.") == "In the _ he attacked."
}

test "an item of several words, dragged over with its bullet, hides those words" {
  expect front_of("The Krebs cycle follows glycolysis:\n<• Krebs cycle>\n• Electron transport")
    == "The ~ follows glycolysis:\n_\n• Electron transport"
}

test "a sentence ends with several footnote numbers, as it does with one" {
  expect front_of("Peas vary.2,3 Mendel named it <dominance>.4–6 Others forgot it.")
    == "Mendel named it _.4–6"
}

test "a list with bracketed, capital or Roman labels has its lead-in" {
  for markers in [
    "(a) (b) (c) (d)", "(1) (2) (3) (4)", "A. B. C. D.", "i. ii. iii. iv.", "I. II. III. IV.",
  ] {
    [a, b, c, d] = markers.words().list() else panic("there are four")
    items = "{a} An offer\n{b} Acceptance\n{c} Capacity\n{d} Lawful <consideration>"
    expect front_of("A contract needs four things:\n{items}")
      == "A contract needs four things: … {d} Lawful _"
  }
}

test "paragraphs that open with initials aren't a list" {
  expect front_of("Music changed.\n\nJ. S. Bach wrote fugues.\n\nW. A. Mozart wrote <operas>.")
    == "W. A. Mozart wrote _."
}

test "a highlight hides its words without its item's marker, but not without an initial" {
  (first, second) = each(("A.", "B."), ("I.", "II."), ("(a)", "(b)"), ("(xii)", "(xiii)"))
  expect front_of("Ways besides mitosis:\n<{first} Mitosis> makes two\n{second} Meiosis")
    == "Ways besides ~:\n_ makes two"
  expect front_of("<E. coli> is a coliform.") == "_ is a coliform."
}

test "a reference doesn't show where a longer word meets its footnote number" {
  expect front_of("cell <Fig.2 cell> config.2 cell") == "cell _ ~"

  // One of up to three characters is found there no more than it would be by itself.
  expect front_of("cell <é.2 cell> cellé.2 cell") == "cell _ cellé.2 cell"
  expect front_of("Read the config.2 It is in <Fig.2> too.") == "Read the ~ It is in _ too."
}

test "a card goes past a page number for the sentence that it leans on, but not past a year" {
  text = "Rome grew. The Senate met daily.\n\n214\n\nIt controlled the <treasury>."
  expect front_of(text) == "The Senate met daily.\n\n214\n\nIt controlled the _."
  expect front_of(text.replace("214", "1789")) == "1789\n\nIt controlled the _."
}

test "a sentence goes on across a page number" {
  text = """
    The Senate met daily in the old hall beside the Forum and
    argued over the wars and taxes that were to be put to the

    214

    people in their <assembly> on the Field of Mars each year
    in the early spring.
    """
  expect front_of(text) == text.replace("<assembly>", "_")
}

test "a list goes on across a page number" {
  expect front_of(
    "Four powers fought:\n1. Athens\n2. Sparta\n\n214\n\n3. Corinth\n4. Mighty <Thebes>"
  ) == "Four powers fought: … 4. Mighty _"
}

test "a page number in an answer, or in a repeat of it, doesn't leave the repeat showing" {
  opening = "The deputies who met in the old hall at Versailles took the"
  turn = each("\n\n214\n\n", "\n7\n")
  broken = each("tennis{turn}court oath", "tennis court{turn}oath")
  whole = each("Tennis Court Oath", "tennis-court oaths")
  for (first, second) in [("<{broken}>", whole), (broken, "<{whole}>")] {
    expect front_of("{opening} {first}, or {second}.").replace("~", "_") == "{opening} _, or _."
  }
}

// Each passage, after any headings that it has, which are in brackets.
fn headed(marked: Str, margin: Margin = Margin {}) -> List<Text> {
  (source, highlights) = read_marked(marked)
  Card(source, sections_of(source, []), "", Group { id: 0, highlights, margin }).passages
    .map(it => if it.sections.is_empty() {
      it.cloze.front()
    } else {
      "[{it.headings.front()}] {it.cloze.front()}"
    })
}

fn headed_for(words: [Str]) -> List<Text> {
  var marked: Text = respiration
  for word in words {
    marked = marked.replace(word.replace("<", "").replace(">", ""), word)
  }

  headed(marked)
}

test "twins have the headings of their own sections" {
  expect headed_for(["<two>"]) == ["[7.1 Glycolysis › Products] The net gain is _ ATP."]
  expect headed_for(["<one>"]) == ["[7.2 The Krebs Cycle › Products] The net gain is _ ATP."]
  expect headed_for(["<energy>"]) == ["Cells need _."]
}

test "a heading hides the answer, and isn't repeated if a passage has it whole" {
  expect headed_for(["<Glycolysis> yields"]) == ["[7.1 ~ › Products] _ yields pyruvate."]
  expect headed_for(["<matrix>"]) == ["7.2 The Krebs Cycle\n\nIt runs in the _."]
  expect headed("7.1 Rome\n\nPay\n\nIt was <salt>.") == ["[7.1 Rome] Pay\n\nIt was _."]
}

test "each heading comes once, above the first passage that it leads to" {
  expect headed_for(["<cytoplasm>", "<heat>"])
    == ["[7.1 Glycolysis] The pathway runs in the _.", "[Products] Some _ is lost."]
  expect headed("# Rome\n\nSo. Foes:\n1. Gauls\n2. Goths\n3. The <Huns>")
    == ["[Rome] Foes:", "3. The _"]
}

test "Markdown's headings lose their signs" {
  text = "# Rome\n\n## Army\n\nPay\n\nSoldiers got salt.\n\n## Law\n\nThe code had twelve tables."
  expect headed(text.replace("salt", "<salt>")) == ["[Rome › Army › Pay] Soldiers got _."]
  expect headed(text.replace("twelve", "<twelve>")) == ["[Rome › Law] The code had _ tables."]
}

test "a highlight that runs into another section has both, but context that does has not" {
  text = "Army\n\nMen marched. Pay was salt.\n\nLaw\n\nIt had tables."
  expect headed(text.replace("salt.\n\nLaw", "<salt.\n\nLaw>")) == ["[Army] Pay was _"]
  expect headed(text.replace("tables", "<tables>"), margin: Margin { before: 1 })
    == ["Pay was salt.\n\nLaw\n\nIt had _."]
}

test "a heading that a passage has only a part of is given in full" {
  text = "Men ate salt.\n\nPart two. Roman law\n\nSo. Ok. Scribes cut tables."
  expect headed(text.replace("Roman", "<Roman>")) == ["[Part two. ~ law] _ law"]
  expect headed(text.replace("salt", "<salt>").replace("cut", "<cut>"), margin: Margin { after: 1 })
    == ["Men ate _.\n\nPart two.", "[Part two. Roman law] Scribes _ tables."]
}

test "an answer doesn't show by running from one heading into the next" {
  expect headed("# File\n\n## Save\n\nPick <File › Save> now.") == ["[~] Pick _ now."]
}

type Parts = List<(u8, Bool)> where 1 <= it.size <= 14

// The chapter is built from its paragraphs, so the test knows their levels without having to guess.
test "a card names, once and in order, just the headings that its highlights are under" (
  parts: Parts,
) {
  var text = "", open = List<(Int, Text)>(), expected = List<Text>()
  for at, (pick, is_marked) in parts {
    level = Int(pick % 6) + 1
    if level <= 3 {
      open.retain(heading => heading.0 < level)
      open.push((level, "Head{at}x"))
    }

    word = if is_marked { "<Word{at}x>" } else { "Word{at}x" }
    text.add(
      if level <= 3 { "{"#".repeat(level)} Head{at}x {word}\n\n" } else { "Men ate {word}.\n\n" }
    )
    if is_marked {
      for (_, name) in open { expected.push_unique(name) }
    }
  }

  if not text.has('<') { return }
  (source, highlights) = read_marked(text)
  card = Card(source, sections_of(source, []), "", Group { id: 0, highlights })
  above = card.passages.flat_map(passage => tokenize(passage.headings.front()))
  expect above.map(token => token.text).filter(word => word.starts_with("Head"))
    == expected.filter(name => not card.front().contains(name))
}

test "an inner item has its parent, by its bullet or by its indent" {
  text = "Fermentation has two kinds:\n• Lactic\n◦ In muscle\n◦ No gas\n• Alcoholic\n◦ In <yeast>"
  expect front_of(text) == "Fermentation has two kinds: … • Alcoholic\n◦ In _"
  expect front_of(text.replace("◦", "  •")) == "Fermentation has two kinds: … • Alcoholic\n  • In _"
  expect front_of(text.replace("◦", "•")) == "Fermentation has two kinds: … • In _"
}

test "it has its parents all the way out, and an outer item has none" {
  text = """
    Know these:
    1. Torts
    2. Crimes
    3. A contract needs:
    (a) An offer
    (b) Acceptance
    (c) Capacity
    (i) Full age
    (ii) Sound mind
    4. Living trusts
    """
  expect front_of(text.replace("age", "<age>"))
    == "Know these: … 3. A contract needs: … (c) Capacity\n(i) Full _"
  expect front_of(text.replace("trusts", "<trusts>")) == "Know these: … 4. Living _"
}

test "a label hides an answer that's any part of it, but not a digit of a longer number" {
  for (answer, front) in [
    ("3", "Card ~ of 12"),
    ("12", "Card 3 of ~"),
    ("cards", "~ 3 of 12"),
    ("car", "~ 3 of 12"),
    ("of", "Card 3 ~ 12"),
    ("3 of 12", "Card ~"),
    ("1", "Card 3 of 12"),
    ("2", "Card 3 of 12"),
    ("cardiac", "Card 3 of 12"),
  ] {
    (source, highlights) = read_marked("She said <{answer}> twice.")
    card = Card(source, [], "", Group { id: 0, highlights }, label: Label { number: 3, total: 12 })
    expect card.front_label().front() == front
  }
}

// The title, the passages and the hint of the card that a stroke over the marked letters makes.
fn faced(marked: Str, title: Str, hint: Str) -> (Text, Text, Text) {
  (source, strokes) = read_marked(marked)
  highlights = strokes.filter_map(stroke => source.snap(stroke))
  card = Card(source, [], title, Group { id: 0, highlights, hint })
  (card.topic.front(), card.front(), card.hint.front())
}

test "emphasis, a quote mark or a note between its words doesn't leave an answer showing" {
  expect faced(
    "The *<lac* operon> controls how lactose is used.",
    "The lac operon",
    "The lac operon",
  ) == ("The ~", "The *_ controls how lactose is used.", "The ~")
  expect faced("The “<Glorious” Revolution> came in 1688.", "The Glorious Revolution", "").0
    == "The ~"
  expect stroked("The <Krebs[3] cycle> is slow, so the Krebs cycle limits it.").sides()
    == ("The _ is slow, so the ~ limits it.", "Krebs[3] cycle")
  expect stroked("The <Krebs cycle> is slow, so the **Krebs** cycle limits it.").front()
    == "The _ is slow, so the **~ limits it."
}

test "nor does a mark at its end, though a sign that's part of it still counts" {
  expect faced("Cells grow.\n\n<## Mitosis>\n\nMitosis makes two cells.", "Mitosis", "mitosis")
    == ("~", "Cells grow.\n\n_\n\n~ makes two cells.", "~")
  expect stroked("Call <`malloc`> first, since malloc returns a pointer.").sides()
    == ("Call _ first, since ~ returns a pointer.", "`malloc`")
  expect stroked("<Tylenol®> is sold widely, and Tylenol is cheap.").front()
    == "_ is sold widely, and ~ is cheap."
  expect stroked("有<叶绿体、>线粒体，叶绿体是绿的。").front() == "有_线粒体，~是绿的。"
  expect stroked("<C#> is not C.").front() == "_ is not C."
}

// What may come before a word and after it, and be no part of the wording.
const wrappings: List<(Text, Text)> = [
  ("", ""), ("*", "*"), ("**", "**"), ("_", "_"), ("***", "***"), ("`", "`"), ("“", "”"),
  ("\"", "\""), ("‘", "’"), ("'", "'"), ("« ", " »"), ("„", "“"), ("**“", "”**"), ("", "®"),
  ("", "™"), ("", "†"), ("", "[3]"), ("", " [3, 4]"), ("", "[3–4][9]"), ("", "[^3]"), ("", "³⁴"),
  ("", "³,⁴"), ("*", "*³"), ("「", "」"), ("《", "》"), ("（", "）"), ("", "、"), ("", "，"),
  ("", "・"), ("\n## ", ""), ("\n# ", " #\n"),
]

// Each answer, and some ways in which it may be repeated.
const repeated: List<(Text, List<Text>)> = [
  ("Krebs cycle", ["Krebs cycle", "KREBS cycles", "Krebs-cycle", "anti-Krebs cycle", "Krebscycle"]),
  ("cell walls", ["cell wall", "cells walls", "multicell walls"]),
  ("Little Ice Age", ["little ice age", "Little-Ice ages"]),
  ("Newton’s laws", ["Newton's laws"]),
  ("Newton’s law 2", ["Newton's law 2"]),
  ("vitamin C", ["vitamin C", "vitamins C"]),
  ("Apollo 11 crew", ["Apollo 11 crew"]),
  ("pH 7", ["pH 7", "pH7"]),
  ("ion", ["ion", "ions"]),
  ("叶绿 体", ["叶 绿体", "叶绿体"]),
]

type Wrappings = List<u8> where it.size == 3

fn wrapped(words: Str, picks: Wrappings) -> Text {
  var text = ""
  for at, word in words.words().list() {
    (opening, closing) = wrappings[picks[at] % wrappings.size]

    // After a word as short as the "mc" of "mc²", a raised number is a power.
    is_power = word.size < 3 and closing.starts_with("³")
    text.add(" {opening}{word}{if is_power { "" } else { closing }}")
  }

  text
}

fn letters_of(text: Str) -> Text { Text.from_chars(text.char_list().filter(unicode.is_letter)) }

test "no marks around the words of an answer, or of its repeat, leave any of those showing" (
  in_answer: Wrappings,
  in_repeat: Wrappings,
) {
  for (answer, repeats) in repeated {
    for repeat in repeats {
      other = "Ask{wrapped(repeat, in_repeat)} now"
      (title, _, hint) = faced("Say<{wrapped(answer, in_answer)}> twice.", other, other)
      expect letters_of(title) == "Asknow" and letters_of(hint) == "Asknow"
    }
  }
}

test "an apostrophe is neither a quote mark nor hidden by one" {
  for marked in ["<**Newton**'s laws>", "<‘Newton’s’ laws>", "‘<Newton’s laws>’"] {
    expect faced("Learn {marked}.", "Newton’s laws", "*Newton*’s laws") is ("~", _, "*~")
  }
}

test "a footnote number between two sentences of an answer is a mark too" {
  expect faced("He said <“I came.”2 I saw>.", "I came. I saw", "I came.3,4 I saw") is ("~", _, "~")
}

test "a number that has a line to itself may still be a word of a repeat with marks" {
  expect front_of("The <Apollo 11 crew> met the *Apollo*\n11\ncrew.") == "The _ met the *~."
}

test "a marker inside emphasis, or after a heading's signs, is still no part of the term" {
  marked = each("<## 1. Mitosis>", "<**1. Mitosis**>", "<**1.** Mitosis>", "<#Mitosis>")
  expect faced("Cells grow.\n\n{marked}\n\nSo.", "Mitosis", "").0 == "~"
}

test "a sign that's part of a term is no mark" {
  for (term, other) in [
    ("C#", "C"), ("F# minor", "F minor"), ("50%", "50"), ("50％", "50"), ("C++", "C"), ("$5", "5"),
    ("#1 hit", "1 hit"), ("#include", "include"), ("2*3", "23"), ("2 * 3", "2 3"), ("a*b", "ab"),
    ("A* search", "a search"), ("5' end", "5 end"), ("f'(x)", "f(x)"), ("x² + 1", "x + 1"),
    ("¹⁴C", "C"), ("N·m", "Nm"), ("in [0, 1] too", "in too"), ("cell, wall", "cell wall"),
  ] {
    expect faced("<{term}> is one.", "{other}; {term}", "").0 == "{other}; ~"
    if not term.contains(other) {
      expect faced("Say <{other}>.", "Ask {term}", "").0 != "Ask ~"
    }
  }
}

test "an answer doesn't show in a heading that's on two lines" {
  heading = "7.2 The French\nRevolution"
  expect headed("{heading}\n\nFrance was poor. The <French Revolution> began in 1789.")
    == ["[7.2 The ~] The _ began in 1789."]
  expect headed("{heading}\n\nIt is called the <French Revolution>.")
    == ["[7.2 The ~] ~\n\nIt is called the _."]
}

type Breaks = List<u8> where it.size == 3

// This reads the front as a student would, from top to bottom, and knows nothing of its parts.
test "however an answer is broken over headings, it can't be read down the front" (
  breaks: Breaks,
  is_linked: Bool,
  pulls_in: Bool,
  before: u8,
  after: u8,
) {
  gaps: List<Text> = [" ", "\n", "\n\n", "\n## ", "\n\n## ", "\n\n### "]
  var text = "So. Men ate {if is_linked { "<salt>" } else { "salt" }}.\n\n# Great"
  for at, word in ["Northern", "Trade", "War"] { text.add("{gaps[breaks[at] % gaps.size]}{word}") }
  text.add(
    "\n\n{if pulls_in { "It was" } else { "Ships sank. Men call" }} the <great northern trade war>."
  )

  front = headed(text, margin: Margin { before: before % 4, after: after % 4 }).join("")
  expect not letters_of(front).lower_ascii().contains("greatnortherntradewar")
}

test "a short word in an answer doesn't hide other words that happen to have its letters" {
  for marked in [
    "Some white blood cells make antibodies, and are called <B cells>.",
    "Scurvy is a vitamin deficiency, and this vitamin cures it: <vitamin C>.",
    "<World War I> led to World War II.",
  ] {
    expect not front_of(marked).has('~')
  }

  expect front_of("A <T cell> kills the cell, as all T cells and T-cells do.")
    == "A _ kills the cell, as all ~ and ~ do."
  expect front_of("The last <Ice Age> was one of many ice ages.") == "The last _ was one of many ~."
}

test "a wrapped line that opens with a sign has the start of its sentence" {
  for sentence in [
    "A neuron that is at rest holds its membrane at a potential of about\n-70 <millivolts> until a signal arrives.",
    "The bacterium that is most often used in the teaching laboratory is\n*<Escherichia coli>*, which lives in the gut.",
    "The one organelle that makes most of the ATP in a cell\n– the <mitochondrion> – has two membranes.",
  ] {
    card = stroked("{each("", "Cells divide. ")}{sentence}")
    expect card.front() == "{sentence.cut('<').0}_{sentence.cut_last('>').1 else ""}"
    expect card.passages[0].breaks.is_empty()
  }
}

test "a list whose items have those signs is still a list" {
  opening = "Causes:\n- The crown had borrowed far more money than it could ever repay\n- The"
  card = stroked("{opening} <harvest> failed\n- New ideas spread")
  expect card.front() == "{opening} _ failed" and card.passages[0].breaks.size == 2
}
