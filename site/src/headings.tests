import ./context { Margin }
import ./helpers { drawn, drawn_card, letters_of, respiration }
import ./tokenizer { tokenize }

// The body of the card for these highlights in `respiration`.
fn respiration_body(words: [Str]) -> Text {
  var marked: Text = respiration
  for word in words {
    marked = marked.replace(word.replace("<", "").replace(">", ""), word)
  }

  drawn_card(marked, finds_sections: true).body
}

test "like sentences have the headings of their own sections" {
  expect respiration_body(["<two>"]) == "[7.1 Glycolysis › Products] The net gain is _ ATP."
  expect respiration_body(["<one>"]) == "[7.2 The Krebs Cycle › Products] The net gain is _ ATP."
  expect respiration_body(["<energy>"]) == "Cells need _."
}

test "a heading hides the answer, and isn't repeated if a passage has it whole" {
  expect respiration_body(["<Glycolysis> yields"]) == "[7.1 ~ › Products] _ yields pyruvate."
  expect respiration_body(["<matrix>"]) == "7.2 The Krebs Cycle\n\nIt runs in the _."
  expect drawn_card("7.1 Rome\n\nPay\n\nIt was <salt>.", finds_sections: true).body
    == "[7.1 Rome] Pay\n\nIt was _."
}

test "each heading comes once, above the first passage that it leads to" {
  expect respiration_body(["<cytoplasm>", "<heat>"])
    == "[7.1 Glycolysis] The pathway runs in the _. … [Products] Some _ is lost."
  expect drawn_card(
    "# Rome\n\nSo. Foes:\n1. Gauls\n2. Goths\n3. The <Huns>",
    finds_sections: true,
  ).body == "[Rome] Foes: … 3. The _"
}

test "Markdown's headings lose their signs" {
  text = "# Rome\n\n## Army\n\nPay\n\nSoldiers got salt.\n\n## Law\n\nThe code had twelve tables."
  expect drawn_card(text.replace("salt", "<salt>"), finds_sections: true).body
    == "[Rome › Army › Pay] Soldiers got _."
  expect drawn_card(text.replace("twelve", "<twelve>"), finds_sections: true).body
    == "[Rome › Law] The code had _ tables."
}

test "a highlight that runs into another section has both, but context that does has not" {
  text = "Army\n\nMen marched. Pay was salt.\n\nLaw\n\nIt had tables."
  expect drawn_card(text.replace("salt.\n\nLaw", "<salt.\n\nLaw>"), finds_sections: true).body
    == "[Army] Pay was _"
  expect drawn_card(text.replace("tables", "<tables>"), finds_sections: true, margin: Margin {
    before: 1,
  }).body == "Pay was salt.\n\nLaw\n\nIt had _."
}

test "a heading that a passage has only a part of is given in full" {
  text = "Men ate salt.\n\nPart two. Roman law\n\nSo. Ok. Scribes cut tables."
  expect drawn_card(text.replace("Roman", "<Roman>"), finds_sections: true).body
    == "[Part two. ~ law] _ law"
  expect drawn_card(
    text.replace("salt", "<salt>").replace("cut", "<cut>"),
    finds_sections: true,
    margin: Margin { after: 1 },
  ).body == "Men ate _.\n\nPart two. … [Part two. Roman law] Scribes _ tables."
}

type Parts = List<(u8, Bool)> where 1 <= it.size <= 14

// The chapter is built from its paragraphs, so the test knows their levels without having to guess.
test "a card names, once and in order, just the headings that its highlights are under" (
  parts: Parts,
) {
  var text = "", open = List<(Int, Text)>(), expected = List<Text>()
  for at, (pick, is_marked) in parts {
    level = Int(pick % 6) + 1
    if level <= 3 {
      open.retain(heading => heading.0 < level)
      open.push((level, "Head{at}x"))
    }

    word = if is_marked { "<Word{at}x>" } else { "Word{at}x" }
    text.add(
      if level <= 3 { "{"#".repeat(level)} Head{at}x {word}\n\n" } else { "Men ate {word}.\n\n" }
    )
    if is_marked {
      for (_, name) in open { expected.push_unique(name) }
    }
  }

  if not text.has('<') { return }
  card = drawn_card(text, finds_sections: true).card
  above = card.passages.flat_map(passage => tokenize(drawn(passage.headings)))
  expect above.map(token => token.text).filter(word => word.starts_with("Head"))
    == expected.filter(name => not card.passages.any(it => drawn(it.cloze).contains(name)))
}

test "an answer doesn't show by running from one heading into the next" {
  expect drawn_card("# File\n\n## Save\n\nPick <File › Save> now.", finds_sections: true).body
    == "[~] Pick _ now."
}

test "an answer doesn't show in a heading that's on two lines" {
  heading = "7.2 The French\nRevolution"
  expect drawn_card(
    "{heading}\n\nFrance was poor. The <French Revolution> began in 1789.",
    finds_sections: true,
  ).body == "[7.2 The ~] The _ began in 1789."
  expect drawn_card("{heading}\n\nIt is called the <French Revolution>.", finds_sections: true).body
    == "[7.2 The ~] ~\n\nIt is called the _."
}

test "nor does one show by running from a passage into the next, past the dotted line" {
  text = """
    7.1 Acids

    A <buffer> resists a change in pH

    Rome slept. Paris rose. Scale readings use the <pH scale>.
    """
  expect drawn_card(text, finds_sections: true).body
    == "[7.1 Acids] A _ resists a change in ~ … ~ readings use the _."
}

type Breaks = List<u8> where it.size == 3

// This reads the front as a student would, from top to bottom, and knows nothing of its parts.
test "however an answer is broken over headings, it can't be read down the front" (
  breaks: Breaks,
  is_linked: Bool,
  pulls_in: Bool,
  before: u8,
  after: u8,
) {
  gaps: List<Text> = [" ", "\n", "\n\n", "\n## ", "\n\n## ", "\n\n### "]
  var text = "So. Men ate {if is_linked { "<salt>" } else { "salt" }}.\n\n# Great"
  for at, word in ["Northern", "Trade", "War"] { text.add("{gaps[breaks[at] % gaps.size]}{word}") }
  text.add(
    "\n\n{if pulls_in { "It was" } else { "Ships sank. Men call" }} the <great northern trade war>."
  )

  front = drawn_card(text, finds_sections: true, margin: Margin {
    before: before % 4,
    after: after % 4,
  }).body

  expect not letters_of(front).lower_ascii().contains("greatnortherntradewar")
}
