import ./helpers { drawn_card }
import ./tokenizer { tokenize }

fn term_in(highlight: Str) -> Text { text_of(term_of(tokenize(highlight))) }

expect term_in("• **Mitosis**.[3]") == "Mitosis"
expect term_in("50%.2") == "50%"

test "a number or a sign that belongs to the term stays in it" {
  for term in ["Apollo 11", "E = mc²", "10¹²", "p<.05", "10–12", "3/4", "2*3", "C++", "*", ""] {
    expect term_in(term) == term
  }
}

test "a drag that takes in a bullet or a note still hides its word" {
  expect drawn_card(
    "Mitosis is one way:\n<• Mitosis> makes two\n• Meiosis makes four",
    snaps: true,
  ).body == "~ is one way:\n_ makes two"
  expect drawn_card("Mendel studied dominance. He named it <dominance¹> in 1866.", snaps: true).body
    == "Mendel studied ~. He named it _ in 1866."
}

test "an item of several words, dragged over with its bullet, hides those words" {
  expect drawn_card(
    "The Krebs cycle follows glycolysis:\n<• Krebs cycle>\n• Electron transport"
  ).body == "The ~ follows glycolysis:\n_\n• Electron transport"
}

test "a highlight hides its words without its item's marker, but not without an initial" {
  (first, second) = each(("A.", "B."), ("I.", "II."), ("(a)", "(b)"), ("(xii)", "(xiii)"))
  expect drawn_card("Ways besides mitosis:\n<{first} Mitosis> makes two\n{second} Meiosis").body
    == "Ways besides ~:\n_ makes two"
  expect drawn_card("<E. coli> is a coliform.").body == "_ is a coliform."
}

test "a marker inside emphasis, or after a heading's signs, is still no part of the term" {
  marked = each("<## 1. Mitosis>", "<**1. Mitosis**>", "<**1.** Mitosis>", "<#Mitosis>")
  expect drawn_card("Cells grow.\n\n{marked}\n\nSo.", snaps: true, title: "Mitosis").title == "~"
}

test "whatever is picked up around a term, the card hides just what the term alone would" {
  openings = ["", "• ", "- ", "* ", "2. ", "b) ", "**", "_", "1. **", "• “", "(b) ", "B) ", "XIV. "]
  endings = [
    "", "**", ":**", "_", "†", "¹²", ".2", ",2", ".”2", ".2,3", ".2–4", "²⁻⁴", ".²⁻⁴", ".2-4)",
    "[3]", ".[3][4]", ".2—4", ".2,4−6", ".²˒⁴",
  ]
  for term in ["mitosis", "ion", "Third Estate", "Apollo 440", "1789–1799"] {
    title = "The {term} of Apollo, in a solution, has 2 or 3 parts"
    for opening in openings {
      for ending in endings {
        // After a number, these can't be told from a decimal.
        if term[term.size - 1].is_digit() and ending.get(1) == '2' { continue }
        expect drawn_card("<{opening}{term}{ending}> Yes", snaps: true, title: title).title
          == "The ~ of Apollo, in a solution, has 2 or 3 parts"
      }
    }
  }
}
