import ./helpers { drawn_card }
import ./tokenizer { tokenize }

fn gives_away(words: Str, answer: Str) -> Bool {
  tokens = tokenize(words)
  Answer(tokenize(answer)).giveaway_at(tokens, 0) == tokens.size
}

test "each search has a repeat that no other one finds" {
  for (answer, repeat) in [
    ("**Mitosis**", "**Mitosis**"), ("ion pump", "ions[3] pump"), ("pH7", "pH** 7"),
    ("• m² plot", "sq-m² plots"), ("sin2 x", "sin² x"), ("cell-walls", "cell wall"),
    ("Fig.2", "config.2"),
  ] {
    (wanted, tokens) = (Answer(tokenize(answer)), tokenize(repeat))
    expect wanted.searches.count(search => search.count_in(tokens, wanted.forms) == tokens.size)
      == 1
  }
}

test "case, accents, hyphens and spacing don't disguise an answer" {
  expect gives_away("BASTILLE", "Bastille")
  expect gives_away("sieyes", "Sieyès")
  expect gives_away("Third\n  Estate", "Third Estate")
  expect gives_away("Estates General", "Estates-General")
  expect gives_away("Estates-General", "Estates General")
  expect gives_away("revo-\nlution", "revolution")
  expect gives_away("E=mc2", "E = mc²")
}

test "nor do the styles of quotes and dashes, or characters that can't be seen" {
  expect gives_away(`the "Terror" years`, "the “Terror” years")
  expect gives_away("1789-1799", "1789–1799")
  expect gives_away("Bas{each("\u{200b}", "\u{200d}", "\u{2060}", "\u{feff}")}tille", "Bastille")
}

test "a long answer is found inside other words" {
  expect gives_away("multicellular", "cell")
  expect gives_away("cell walls", "cell wall")
  expect gives_away("anti-cell-wall", "cell wall")
  expect not gives_away("cell door", "cell wall")
}

test "a plural or a possessive is given away by its plain form" {
  expect gives_away("enzyme", "enzymes") and gives_away("Napoleon", "Napoleon’s")
  expect not gives_away("a", "as")
}

test "a short answer is found only where it would be noticed" {
  expect gives_away("ionic", "ion") and not gives_away("solution", "ion")
  expect gives_away("post-war", "war") and not gives_away("toward", "war")
  expect gives_away("mRNA", "RNA") and not gives_away("internal", "RNA")
  expect gives_away("14th", "14") and not gives_away("1492", "14")
  expect gives_away("K", "K") and not gives_away("Kidneys", "K")
}

test "a short answer is found wherever a mark, a number or a capital sets it off" {
  // Each answer has what may come before it and after it.
  for (answer, openings, endings) in [
    ("7.4", ["", "7.3-", "pH"], ["", "-7.5", "mm"]),
    ("14", ["", "12-", "C"], ["", "-fold", "th"]),
    ("Hz", ["", "mega-", "50"], ["", "’s", "2"]),
    ("O2", ["", "low-", "6"], ["", "-rich", "F"]),
    ("Na", ["", "2", "Li"], ["", "2", "Cl"]),
  ] {
    for opening in openings {
      for ending in endings { expect gives_away("{opening}{answer}{ending}", answer) }
    }
  }
}

test "it isn't found where it runs into more of the same" {
  for (word, answer) in [("17.4", "7.4"), ("Nasal", "Na"), ("DNA", "Na"), ("O21", "O2")] {
    expect not gives_away(word, answer)
  }
}

test "any break may stand for any of an answer's own, whatever becomes of its last word" {
  breaks = [" ", "\n", "-", "\u{2011}", "-\n", "–", "—", "―", " – "]
  for own in breaks {
    for first in breaks {
      for second in breaks {
        for (asked, shown) in [
          ("pump", "pump"), ("pump", "pumps"), ("pump", "Pumping"), ("pump", "pump-like"),
          ("pumps", "pump"), ("pumps", "pump-like"), ("pump’s", "pump"),
        ] {
          answer = "sodium{own}potassium{second}{asked}"
          expect gives_away("sodium{first}potassium{own}{shown}", answer)
          expect gives_away("anti-sodium{first}potas-\nsium{own}{shown}", answer)
        }
      }
    }
  }
}

test "other words aren't taken for an answer, just because its letters run through them" {
  for (words, answer) in [
    ("he attacked", "heat"), ("he attacked", "he\u{ad}at"), ("he at pumps", "heat-pump"),
    ("no tables", "not-able"), ("plant cells", "T-cell"), ("cell wallet", "cell-walls"),
    ("cell, walls", "cell-wall"), ("protein", "protein S"), ("a bus", "A-B"),
  ] {
    expect Answer(tokenize(answer)).giveaway_at(tokenize(words), 0) == 0
  }
}

test "a long answer is found with any letters before or after it, however they change its words" {
  for answer in [
    "Fig.2", "p.12-p.14", "U.S.3 map", "pp.4–6", "vol.2,3", "7.40", "read it.2",
    "mass² down",
  ] {
    for opening in ["", "con", "1", "é"] {
      for ending in ["", "s", "345"] {
        tokens = tokenize("{opening}{answer}{ending}")
        expect Answer(tokenize(answer)).giveaway_at(tokens, 0) > 0
      }
    }
  }
}

const short_words: List<Text> = ["B", "c", "I", "II", "Na", "of", "Age", "ion", "RNA", "14", "O2"]
const additions: List<Text> = ["", "", "s", "I", "m", "un", "ures", "Cl", "5", "’s"]

// The longer word is made by adding to the short one, and the rest of the repeat is exact.
test "a short word is found inside a longer one just where it would be as an answer by itself" (
  pick: u8,
  before: u8,
  after: u8,
  is_set_off: Bool,
) {
  word = short_words[pick % short_words.size]
  (opening, ending) = (additions[before % (additions.size - 1)], additions[after % additions.size])
  longer = "{opening}{word}{ending}{if is_set_off { "-like" } else { "" }}"
  for answer in ["# cells", "vitamin #", "type # cells", "big type #", "red, #", "*#* cells"] {
    expect gives_away(answer.replace("#", longer).trim_prefix("*"), answer.replace("#", word))
      == gives_away(longer, word)
  }

  // Other breaks may stand for the answer's own, and then only its end can be lengthened.
  for repeat in ["big-type #", "big type–#", "big\n214\ntype #"] {
    expect gives_away(repeat.replace("#", "{word}{ending}"), "big type {word}")
      == gives_away("{word}{ending}", word)
  }
}

test "that doesn't go for a hyphenated answer, or a repeat that's hyphenated or run together" {
  for (words, answer) in [
    ("vitamin cures", "vitamin-C"), ("vitamin-cures", "vitamin C"), ("vitamincures", "vitamin C"),
    ("subcells", "B cells"), ("World War-II", "World War I"), ("mmol/L", "mol/L"),
    ("config.2 maps", "Fig.2 map"), ("CD player", "CDs player"),
  ] {
    expect gives_away(words, answer)
  }
}

test "a short word in an answer doesn't hide other words that happen to have its letters" {
  for marked in [
    "Some white blood cells make antibodies, and are called <B cells>.",
    "Scurvy is a vitamin deficiency, and this vitamin cures it: <vitamin C>.",
    "<World War I> led to World War II.",
  ] {
    expect not drawn_card(marked).body.has('~')
  }

  expect drawn_card("A <T cell> kills the cell, as all T cells and T-cells do.").body
    == "A _ kills the cell, as all ~ and ~ do."
  expect drawn_card("The last <Ice Age> was one of many ice ages.").body
    == "The last _ was one of many ~."
}

test "a short answer doesn't show in a range, or after a number" {
  expect drawn_card("Blood has a pH of <7.4>, in a range of 7.3-7.4.").body
    == "Blood has a pH of _, in a range of ~."
  expect drawn_card("Leaves give off <O2>, at 6O2 for each sugar.").body
    == "Leaves give off _, at ~ for each sugar."
}

test "an answer is hidden where it's both broken another way and lengthened or singular" {
  card = drawn_card(
    "Nerves have sodium–potassium pumps. This <sodium-potassium pump> uses ATP.",
    hint: "think of sodium potassium pumps",
  )
  expect card.body == "Nerves have ~. This _ uses ATP."
  expect card.hint == "think of ~"
  expect drawn_card("Plants have a cell wall. These <cell-walls> are rigid.").body
    == "Plants have a ~. These _ are rigid."
  expect drawn_card("In the <heat> he attacked.").body == "In the _ he attacked."
}

test "a reference doesn't show where a longer word meets its footnote number" {
  expect drawn_card("cell <Fig.2 cell> config.2 cell").body == "cell _ ~"

  // One of up to three characters is found there no more than it would be by itself.
  expect drawn_card("cell <é.2 cell> cellé.2 cell").body == "cell _ cellé.2 cell"
  expect drawn_card("Read the config.2 It is in <Fig.2> too.").body == "Read the ~ It is in _ too."
}

test "a repeat has to have all of an answer's words, each in one of its forms" {
  text = "The <War of 1812> was not the warm spell of 1812, nor one of the wars of 1812."
  expect drawn_card(text).body == "The _ was not the warm spell of 1812, nor one of the ~."
}
