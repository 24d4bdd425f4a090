fn level_in(text: Str) -> Level? {
  source = Source(text)
  level_of(source, [], source.paragraphs[0])
}

test "a heading's level goes by how it opens" {
  for heading in ["# Rome", "#Rome", "7.1 Rome", "12.10. Rome", "7.1-7.3 Review", "# 7.1.2 Rome"] {
    expect level_in(heading) == 1
  }

  for heading in ["## Army", "7.1.2 Army", "7.1.2. Army", "## 7.1 Army"] {
    expect level_in(heading) == 2
  }

  for heading in ["Pay", "### Pay", "7 Pay", "7. Pay", "7.1.2.3 Pay", ".5 Pay", "Fig 7.1", "1789"] {
    expect level_in(heading) == 3
  }

  for text in ["214", "What slows it?", "7.1 Rome fell.", "1. Rome\n2. Paris", "• Rome"] {
    expect level_in(text) is none
  }
}

fn sections_in(text: Str) -> List<(Text, Text)> {
  source = Source(text.replace("|", "\n\n"))
  sections_of(source, []).map(it => (it.name, source.text_in(it.span).trim().replace("\n\n", "|")))
}

expect sections_in("").is_empty() and sections_in("Rome fell.|214").is_empty()

test "a section ends before the next heading that's no deeper, and not at a page number" {
  expect sections_in("So.|Aims|Ok.|# Rome|## Army|Pay|Salt.|214|Coin.|Kit|## Law|# Greece|Yes.")
    == [
      ("Aims", "Aims|Ok."),
      ("Rome", "# Rome|## Army|Pay|Salt.|214|Coin.|Kit|## Law"),
      ("Army", "## Army|Pay|Salt.|214|Coin.|Kit"),
      ("Pay", "Pay|Salt.|214|Coin."),
      ("Kit", "Kit"),
      ("Law", "## Law"),
      ("Greece", "# Greece|Yes."),
    ]
}

test "a name loses Markdown's signs, and no others" {
  expect without_signs("### Pay") == "Pay" and without_signs("## Army  ##") == "Army"
  expect without_signs("# Rule #1 of C#") == "Rule #1 of C#"
  expect without_signs("###") == "###"
}

test "a correction overrules the guess, but makes no heading of an item or a page number" {
  source = Source("# Rome\n\nWhy?\n\n214\n\n- Gauls\n- Goths")
  level: Level? = each(some(1), some(2), some(3), none)
  corrections = source.paragraphs.map(paragraph => Correction { paragraph: paragraph.span, level })
  expect source.paragraphs.map(paragraph => level_of(source, corrections, paragraph))
    == [level, level, none, none, none]
}
