import ./helpers { drawn_card }

test "a card goes past a page number for the sentence that it leans on, but not past a year" {
  text = "Rome grew. The Senate met daily.\n\n214\n\nIt controlled the <treasury>."
  expect drawn_card(text).body == "The Senate met daily.\n\n214\n\nIt controlled the _."
  expect drawn_card(text.replace("214", "1789")).body == "1789\n\nIt controlled the _."
}

test "a sentence goes on across a page number" {
  text = """
    The Senate met daily in the old hall beside the Forum and
    argued over the wars and taxes that were to be put to the

    214

    people in their <assembly> on the Field of Mars each year
    in the early spring.
    """
  expect drawn_card(text).body == text.replace("<assembly>", "_")
}

test "a list goes on across a page number" {
  expect drawn_card(
    "Four powers fought:\n1. Athens\n2. Sparta\n\n214\n\n3. Corinth\n4. Mighty <Thebes>"
  ).body == "Four powers fought: … 4. Mighty _"
}

test "a page number in an answer, or in a repeat of it, doesn't leave the repeat showing" {
  opening = "The deputies who met in the old hall at Versailles took the"
  turn = each("\n\n214\n\n", "\n7\n")
  broken = each("tennis{turn}court oath", "tennis court{turn}oath")
  whole = each("Tennis Court Oath", "tennis-court oaths")
  for (first, second) in [("<{broken}>", whole), (broken, "<{whole}>")] {
    expect drawn_card("{opening} {first}, or {second}.").body.replace("~", "_")
      == "{opening} _, or _."
  }
}
