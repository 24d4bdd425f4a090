import ./helpers { drawn_card, read_marked }
import ./term { term_of }
import ./tokenizer { tokenize }

test "a word, a mark, a sentence and a term each leave out their own kinds of note" {
  // Each row has a text, its first word, and what's left of it without its marks, without what may
  // follow a sentence's stop, and as a term.
  for (text, word, unmarked, sentence, term) in [
    ("cell.2", "cell", "cell.", "cell.", "cell"),
    ("cell.”2", "cell", "cell.", "cell.", "cell"),
    ("cell.[3]", "cell", "cell.", "cell.", "cell"),
    ("Fig.2", "Fig.2", "Fig.2", "Fig.2", "Fig.2"),
    ("mc²", "mc", "mc²", "mc²", "mc²"),
    ("cell²", "cell", "cell", "cell²", "cell"),
    ("cell,2", "cell", "cell,", "cell,2", "cell"),
    ("cell.†", "cell", "cell.", "cell.†", "cell"),
    ("cell.**2", "cell", "cell.", "cell.**2", "cell"),
    ("cell.»2", "cell", "cell.2", "cell.", "cell"),
    ("50%.2", "50", "50%.2", "50%.", "50%"),
    ("cell.[a]", "cell", "cell.[a]", "cell.", "cell.[a"),
    ("cell.[3, 4]", "cell", "cell. ", "cell.[3, 4", "cell.[3, 4"),
    ("cell[3", "cell", "cell[3", "cell[3", "cell"),
    ("cell,1789", "cell", "cell,1789", "cell,1789", "cell"),
  ] {
    tokens = tokenize(text)
    expect tokens[0].text == word
    expect text_of(tokens.filter(token => not token.is_mark)) == unmarked
    expect text_of(without_closers(without_footnote(tokens))) == sentence
    expect text_of(term_of(tokens)) == term
  }
}

test "a footnote number is no part of the word before it" {
  card = drawn_card(
    "Mendel studied dominance. He named it <d>ominance.2 Others forgot it.3",
    snaps: true,
  )
  expect card.sides() == ("Mendel studied ~. He named it _.2", "dominance")
}

test "a click on a word leaves out several footnote numbers, as it does one" {
  expect drawn_card("Mendel studied dominance. He named it <d>ominance.2,3", snaps: true).sides()
    == ("Mendel studied ~. He named it _.2,3", "dominance")
}

test "a sentence ends with its footnote number" {
  text =
    "Paris rose in 1789.¹² The king said “I go.”13 He was caught at <Varennes>.¹⁴ War followed."
  expect drawn_card(text).body == "The king said “I go.”13 He was caught at _.¹⁴"
}

test "a sentence ends with several footnote numbers, as it does with one" {
  expect drawn_card("Peas vary.2,3 Mendel named it <dominance>.4–6 Others forgot it.").body
    == "Mendel named it _.4–6"
}

test "a note may come after a closing quote, or be in brackets" {
  text = "Peas vary. He said “it is dominant.”3 It hides the <other> gene.[4] Nobody read it."
  expect drawn_card(text).body == "Peas vary. He said “it is dominant.”3 It hides the _ gene.[4]"
}

test "a decimal or a reference has no footnote number" {
  expect drawn_card("Blood has a pH of <7>.4 (Fig.2 Left, p.12 Top).", snaps: true).sides()
    == ("Blood has a pH of _ (Fig.2 Left, p.12 Top).", "7.4")
}

test "a lead-in and its items may have footnote numbers" {
  expect drawn_card(
    "Rome slept.1 Kings had foes.2\n1. Lords.3\n2. Popes.4\n3. <Towns>.5\n4. Peasants.6"
  ).body == "Kings had foes.2\n1. Lords.3\n2. Popes.4\n3. _.5\n4. Peasants.6"
}

test "a saved highlight that takes in a footnote number still hides its word" {
  expect drawn_card("Mendel studied dominance. He named it <dominance.2> Others forgot it.3").body
    == "Mendel studied ~. He named it _"
  expect drawn_card("Salt has ions. It loses an <ion.12>").body == "Salt has ~. It loses an _"
}

// Any footnote number may stand at a #, and only a raised one at a ^.
const annotated: List<Text> = [
  "Mendel studied <d>ominance.#",
  "He named it <d>ominance.#",
  "<D>ominance.#",
  "Was it <d>ominance?#",
  "They cried “<D>ominance!”#",
  "(The idea was <M>endel’s.)#",
  "Peas have two forms (<a>lleles).#",
  "It showed in <5>0%.#",
  "Peas need <H>2O.#",
  "He wrote in <1>866.^ Nobody read it.#",
  "Peas have vitamin <C>.^ They keep well.#",
  "Bateson et al.^ <s>tudied peas.#",
  "“Why <p>eas?”# asked Dr.^ Unger.#",
]

const numbers: List<(Text, Text)> = [
  ("", ""),
  ("3", "³"),
  ("47", "⁴⁷"),
  ("934", "⁹³⁴"),
  ("⁷", "⁷"),
  ("3,4", "³,⁴"),
  ("4–7", "⁴–⁷"),
  ("3-9", "³⁻⁹"),
  ("3,47—49,934", "³˒⁴⁷⁻⁴⁹"),
  ("3\u{2011}7", "³-⁷"),
]

fn without_numbers(text: Str) -> Text {
  Text.from_chars(text.char_list().filter(c => not "3479³⁴⁷⁹,˒-\u{2011}–—⁻".char_list().has(c)))
}

type Sentences = List<(u8, u8, u8)> where 1 <= it.size <= 6

test "footnote numbers change nothing on a card, and stay with their sentences" (
  sentences: Sentences,
  clicked: u8,
) {
  gaps: List<Text> = [" ", "\n", "\n\n"]
  var text = ""
  for i, (sentence, number, gap) in sentences {
    (any_digits, raised) = numbers[number % numbers.size]
    words = annotated[sentence % annotated.size].replace("#", any_digits).replace("^", raised)
    text.add(gaps[gap % gaps.size])
    text.add(
      if i == clicked % sentences.size { words } else { words.replace("<", "").replace(">", "") }
    )
  }

  cut = drawn_card(text, snaps: true)
  (front, answer) = cut.sides()
  expect (without_numbers(front), answer) == drawn_card(without_numbers(text), snaps: true).sides()

  source = read_marked(text).0
  after = source.text.char_list().get(cut.card.passages[0].span.to)
  expect after is none | some(' ' | '\n')
  expect not source.paragraphs.any(paragraph => paragraph.is_heading)
}
