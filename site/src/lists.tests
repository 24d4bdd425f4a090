import ./helpers { drawn_card }

test "an item that's blanked whole has its lead-in and both neighbors" {
  expect drawn_card("Three branches share power:\n1. Legislative\n2. <Executive>\n3. Judicial").body
    == "Three branches share power:\n1. Legislative\n2. _\n3. Judicial"
}

test "a lead-in that's far from the item is a passage of its own" {
  text = """
    Cells divide. Mitosis has four stages:
    1) Chromosomes condense.
    2) Chromosomes line up.
    3) Chromatids part.
    4) Two <nuclei> form.
    """
  expect drawn_card(text).body == "Mitosis has four stages: … 4) Two _ form."
}

test "a lead-in pulls in what it leans on, and neither shows the answer" {
  text = "Rome grew. Blood is mostly plasma. It has two parts:\n• Living cells\n• Liquid <plasma>"
  expect drawn_card(text).body == "Blood is mostly ~. It has two parts:\n• Living cells\n• Liquid _"
  expect drawn_card("Kinds of rock\na) Lava\nb) Chalk\nc) Folded <rock>").body
    == "Kinds of ~ … c) Folded _"
}

test "a long item ends before the next one's marker" {
  opening = "Causes:\n1. The crown had borrowed far more money than it could ever repay\n2. The"
  rest = "failed in two years running and bread was very dear"
  expect drawn_card("{opening} <harvest> {rest}\n3. New ideas spread").body == "{opening} _ {rest}"
}

test "the paragraph after a list has no lead-in" {
  expect drawn_card("Two powers fought:\n1. Athens\n2. Sparta\n\nPersia paid for the <fleet>.").body
    == "Persia paid for the _."
}

test "a list with bracketed, capital or Roman labels has its lead-in" {
  for markers in [
    "(a) (b) (c) (d)", "(1) (2) (3) (4)", "A. B. C. D.", "i. ii. iii. iv.", "I. II. III. IV.",
  ] {
    [a, b, c, d] = markers.words().list() else panic("there are four")
    items = "{a} An offer\n{b} Acceptance\n{c} Capacity\n{d} Lawful <consideration>"
    expect drawn_card("A contract needs four things:\n{items}").body
      == "A contract needs four things: … {d} Lawful _"
  }
}

test "paragraphs that open with initials aren't a list" {
  expect drawn_card(
    "Music changed.\n\nJ. S. Bach wrote fugues.\n\nW. A. Mozart wrote <operas>."
  ).body == "W. A. Mozart wrote _."
}

test "an inner item has its parent, by its bullet or by its indent" {
  text = "Fermentation has two kinds:\n• Lactic\n◦ In muscle\n◦ No gas\n• Alcoholic\n◦ In <yeast>"
  expect drawn_card(text).body == "Fermentation has two kinds: … • Alcoholic\n◦ In _"
  expect drawn_card(text.replace("◦", "  •")).body
    == "Fermentation has two kinds: … • Alcoholic\n  • In _"
  expect drawn_card(text.replace("◦", "•")).body == "Fermentation has two kinds: … • In _"
}

test "it has its parents all the way out, and an outer item has none" {
  text = """
    Know these:
    1. Torts
    2. Crimes
    3. A contract needs:
    (a) An offer
    (b) Acceptance
    (c) Capacity
    (i) Full age
    (ii) Sound mind
    4. Living trusts
    """
  expect drawn_card(text.replace("age", "<age>")).body
    == "Know these: … 3. A contract needs: … (c) Capacity\n(i) Full _"
  expect drawn_card(text.replace("trusts", "<trusts>")).body == "Know these: … 4. Living _"
}
