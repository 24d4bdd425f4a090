import ./source { Source }

// How many parents each item has. A bar divides the items, which are given by their markers.
fn depths(markers: Str) -> Text {
  source = Source(markers.replace("|", " Rome\n") + " Rome")
  source.lists.flat_map(list => list.items).map(item => "{item.parents.size}").join("")
}

test "each bullet is a kind, and so is each sort of label, whatever its punctuation" {
  expect depths("•|◦|◦|▪|•|◦") == "011201"
  expect depths("I.|A.|1.|a.|i.|(ii)|b)|(2)|B)|II)") == "0123443210"
  expect depths("9.|10.|α)|b)|11.") == "00110"
}

test "a sibling's indent is within one space, and a tab is four" {
  expect depths("•| •|  •|    •|   •| •") == "000110"
  expect depths("•|\t•|    •|     •|\t\t•|   \t•|\t•") == "0111221"
  expect depths("  •|•|  •") == "010"
}

test "the nearest item that could be a sibling is the one" { expect depths("•|  •| •") == "011" }

test "an item that's no sibling is a child of the one before, even after a list has closed" {
  expect depths("1.|a.|2.|•|a.") == "01012"
}

test "each list starts afresh" { expect depths("1.|a.|\nSo.\n\nb.|1.") == "0101" }

test "i, v and x are letters just where they follow h, u and w as siblings" {
  for (markers, expected) in [
    ("g)|h)|i)|j)", "0000"),
    ("u)|v)|w)|x)|y)", "00000"),
    ("h)|1)|2)|i)", "0110"),
    ("g)|i)|ii)|h)", "0110"),
    ("h)|  i)|  ii)|i)|j)", "01100"),
    ("h)|v)|x)", "011"),
    ("a)|iv)|v)|ix)|x)|b)", "011110"),
    ("h)|i)|i)|ii)", "0011"),
    ("h)|  a)|  i)", "012"),
  ] {
    expect depths(markers) == expected and depths(markers.upper_ascii()) == expected
  }

  expect depths("h)|I)") == "01" and depths("H)|i)") == "01"
}

type Steps = List<u8> where 1 <= it.size <= 14

// The text is written from a tree, so the test knows the parents without having to find them.
test "a list that's written from a tree is read as that tree" (steps: Steps, turn: u8) {
  kinds: List<Text> = ["•", "7.", "(b)", "◦", "C)", "iv.", "(IX)"]
  for is_indented in [false, true] {
    var open = List<Text>(), lines = List<Text>(), expected = List<List<Text>>()
    for number, step in [u8(0)] + steps {
      open.truncate(min(step % 7, open.size))
      marker = kinds[(Int(turn) + if is_indented { 0 } else { open.size }) % kinds.size]
      expected.push(open)
      lines.push("{"  ".repeat(if is_indented { open.size } else { 0 })}{marker} Item {number}")
      open.push("{marker} Item {number}")
    }

    source = Source(lines.join("\n"))
    expect source.lists[0].items.map(item => item.parents.map(span => source.text_in(span)))
      == expected
  }
}
