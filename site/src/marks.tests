import ./helpers { drawn_card, letters_of }
import ./tokenizer { tokenize }

fn unmarked(text: Str) -> Text {
  tokenize(text).filter(token => not token.is_mark).map(token => token.text).join("")
}

test "brackets are a note only if they hold numbers" {
  for text in ["[", "]", "[]", "[]]", "[ ] Read", "[^]", "[a]", "[1789]", "[3,]", "[-1, 1]"] {
    expect unmarked(text) == text
  }

  expect unmarked("Krebs[3][4–6] cycle[^12]") == "Krebs cycle"
}

const scraps: List<Text> = [
  " ", "\n", "#", "*", "_", "'", "’", "`", "[", "]", "^", ",", ".", "-", "-\n", "…", "·", "²", "⁻",
  "0", "3", "x", "é", "cell", "叶", "、", "™", "\u{301}",
]

// The proofs are only about calls that return, so this also looks for a panic.
test "no mark in any jumble has a letter in it" (picks: List<u8>) {
  text = picks.map(pick => scraps[pick % scraps.size]).join("")
  expect unmarked(text).char_list().filter(unicode.is_letter)
    == text.char_list().filter(unicode.is_letter)
}

test "emphasis, a quote mark or a note between its words doesn't leave an answer showing" {
  expect drawn_card(
    "The *<lac* operon> controls how lactose is used.",
    snaps: true,
    title: "The lac operon",
    hint: "The lac operon",
  ).front() == ("The ~", "The *_ controls how lactose is used.", "The ~")
  expect drawn_card(
    "The “<Glorious” Revolution> came in 1688.",
    snaps: true,
    title: "The Glorious Revolution",
  ).title == "The ~"
  expect drawn_card("The <Krebs[3] cycle> is slow, so the Krebs cycle limits it.", snaps: true)
      .sides()
    == ("The _ is slow, so the ~ limits it.", "Krebs[3] cycle")
  expect drawn_card(
    "The <Krebs cycle> is slow, so the **Krebs** cycle limits it.",
    snaps: true,
  ).body == "The _ is slow, so the **~ limits it."
}

test "nor does a mark at its end, though a sign that's part of it still counts" {
  expect drawn_card(
    "Cells grow.\n\n<## Mitosis>\n\nMitosis makes two cells.",
    snaps: true,
    title: "Mitosis",
    hint: "mitosis",
  ).front() == ("~", "Cells grow.\n\n_\n\n~ makes two cells.", "~")
  expect drawn_card("Call <`malloc`> first, since malloc returns a pointer.", snaps: true).sides()
    == ("Call _ first, since ~ returns a pointer.", "`malloc`")
  expect drawn_card("<Tylenol®> is sold widely, and Tylenol is cheap.", snaps: true).body
    == "_ is sold widely, and ~ is cheap."
  expect drawn_card("有<叶绿体、>线粒体，叶绿体是绿的。", snaps: true).body
    == "有_线粒体，~是绿的。"
  expect drawn_card("<C#> is not C.", snaps: true).body == "_ is not C."
}

// What may come before a word and after it, and be no part of the wording.
const wrappings: List<(Text, Text)> = [
  ("", ""), ("*", "*"), ("**", "**"), ("_", "_"), ("***", "***"), ("`", "`"), ("“", "”"),
  ("\"", "\""), ("‘", "’"), ("'", "'"), ("« ", " »"), ("„", "“"), ("**“", "”**"), ("", "®"),
  ("", "™"), ("", "†"), ("", "[3]"), ("", " [3, 4]"), ("", "[3–4][9]"), ("", "[^3]"), ("", "³⁴"),
  ("", "³,⁴"), ("*", "*³"), ("「", "」"), ("《", "》"), ("（", "）"), ("", "、"), ("", "，"),
  ("", "・"), ("\n## ", ""), ("\n# ", " #\n"),
]

// Each answer, and some ways in which it may be repeated.
const repeated: List<(Text, List<Text>)> = [
  ("Krebs cycle", ["Krebs cycle", "KREBS cycles", "Krebs-cycle", "anti-Krebs cycle", "Krebscycle"]),
  ("cell walls", ["cell wall", "cells walls", "multicell walls"]),
  ("Little Ice Age", ["little ice age", "Little-Ice ages"]),
  ("Newton’s laws", ["Newton's laws"]),
  ("Newton’s law 2", ["Newton's law 2"]),
  ("vitamin C", ["vitamin C", "vitamins C"]),
  ("Apollo 11 crew", ["Apollo 11 crew"]),
  ("pH 7", ["pH 7", "pH7"]),
  ("ion", ["ion", "ions"]),
  ("叶绿 体", ["叶 绿体", "叶绿体"]),
]

type Wrappings = List<u8> where it.size == 3

fn wrapped(words: Str, picks: Wrappings) -> Text {
  var text = ""
  for at, word in words.words().list() {
    (opening, closing) = wrappings[picks[at] % wrappings.size]

    // After a word as short as the "mc" of "mc²", a raised number is a power.
    is_power = word.size < 3 and closing.starts_with("³")
    text.add(" {opening}{word}{if is_power { "" } else { closing }}")
  }

  text
}

test "no marks around the words of an answer, or of its repeat, leave any of those showing" (
  in_answer: Wrappings,
  in_repeat: Wrappings,
) {
  for (answer, repeats) in repeated {
    for repeat in repeats {
      other = "Ask{wrapped(repeat, in_repeat)} now"
      (title, _, hint) = drawn_card(
        "Say<{wrapped(answer, in_answer)}> twice.",
        snaps: true,
        title: other,
        hint: other,
      ).front()
      expect letters_of(title) == "Asknow" and letters_of(hint) == "Asknow"
    }
  }
}

test "an apostrophe is neither a quote mark nor hidden by one" {
  for marked in ["<**Newton**'s laws>", "<‘Newton’s’ laws>", "‘<Newton’s laws>’"] {
    expect drawn_card(
      "Learn {marked}.",
      snaps: true,
      title: "Newton’s laws",
      hint: "*Newton*’s laws",
    ).front() is ("~", _, "*~")
  }
}

test "a footnote number between two sentences of an answer is a mark too" {
  expect drawn_card(
    "He said <“I came.”2 I saw>.",
    snaps: true,
    title: "I came. I saw",
    hint: "I came.3,4 I saw",
  ).front() is ("~", _, "~")
}

test "a number that has a line to itself may still be a word of a repeat with marks" {
  expect drawn_card("The <Apollo 11 crew> met the *Apollo*\n11\ncrew.").body == "The _ met the *~."
}

test "a sign that's part of a term is no mark" {
  for (term, other) in [
    ("C#", "C"), ("F# minor", "F minor"), ("50%", "50"), ("50％", "50"), ("C++", "C"), ("$5", "5"),
    ("#1 hit", "1 hit"), ("#include", "include"), ("2*3", "23"), ("2 * 3", "2 3"), ("a*b", "ab"),
    ("A* search", "a search"), ("5' end", "5 end"), ("f'(x)", "f(x)"), ("x² + 1", "x + 1"),
    ("¹⁴C", "C"), ("N·m", "Nm"), ("in [0, 1] too", "in too"), ("cell, wall", "cell wall"),
  ] {
    expect drawn_card("<{term}> is one.", snaps: true, title: "{other}; {term}").title
      == "{other}; ~"
    if not term.contains(other) {
      expect drawn_card("Say <{other}>.", snaps: true, title: "Ask {term}").title != "Ask ~"
    }
  }
}

test "a repeat is hidden from its first word to its last, and the marks outside those show" {
  text = "Some **B** cells[3] live long. They are memory <B cells>, unlike other blood cells."
  card = drawn_card(text, snaps: true, title: "B-cells and T cells")
  expect card.body == "Some **~[3] live long. They are memory _, unlike other blood cells."
  expect card.title == "~ and T cells"
}
