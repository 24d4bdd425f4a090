import ./tokens { tokenize }

fn term_in(highlight: Str) -> Text { text_of(term_of(tokenize(highlight))) }

expect term_in("• **Mitosis**.[3]") == "Mitosis"
expect term_in("50%.2") == "50%"

test "a number or a sign that belongs to the term stays in it" {
  for term in ["Apollo 11", "E = mc²", "10¹²", "p<.05", "10–12", "3/4", "2*3", "C++", "*", ""] {
    expect term_in(term) == term
  }
}
