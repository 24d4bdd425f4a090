import ./helpers { read_marked }

fn cut(marked: Str, margin: Margin = Margin {}) -> List<Text> {
  (source, highlights) = read_marked(marked)
  passages_around(source, highlights.reversed(), margin).map(span => source.text_in(span))
}

test "a sentence that stands alone is the whole passage" {
  expect cut("Paris rose. Italy <watched>. Rome slept.") == ["Italy watched."]
  expect cut("Paris rose. The king lost his <crown>.") == ["The king lost his crown."]
}

test "one that leans on the sentence before pulls that in" {
  opening = each(
    "It",
    "They",
    "“They’re",
    "This",
    "However,",
    "In July 1789, he",
    "The latter",
    "Two years later, she",
  )
  expect cut("Rome slept. Paris rose. {opening} <won>.") == ["Paris rose. {opening} won."]
}

test "a chain is followed back, over a paragraph break, for up to three sentences" {
  expect cut("Rome slept. Paris rose.\n\nIt grew. It <won>.") == ["Paris rose.\n\nIt grew. It won."]
  expect cut("Paris rose. It ate. It ran. It grew. It <won>.")
    == ["It ate. It ran. It grew. It won."]
}

test "the first sentence has nothing to pull in" {
  expect cut("It <rained>. Paris rose.") == ["It rained."]
  (source, highlights) = read_marked("It <rained>. They <ran>. Rome <slept>.")
  expect highlights.map(span => reason_to_pull_in(source, span)) == [none, "They", none]
}

test "a highlight over two sentences has both" {
  expect cut("Ann sat. Bo <ran. Cy> hid. Di won.") == ["Bo ran. Cy hid."]
}

test "highlights share a passage unless they're far apart" {
  expect cut("<Ann> sat. Bo ran. <Cy> hid. Di won.") == ["Ann sat. Bo ran. Cy hid."]
  expect cut("<Ann> sat. Bo ran. Cy hid. <Di> won.") == ["Ann sat.", "Di won."]
}

test "a margin adds sentences, as far as the chapter goes" {
  text = "Ann sat. Bo ran. He <hid>. Di won. Ed lost."
  expect cut(text, margin: Margin { after: 1 }) == ["Bo ran. He hid. Di won."]
  expect cut(text, margin: Margin { before: 9 }) == ["Ann sat. Bo ran. He hid."]
}

test "a sentence that's blanked whole gets its neighbors" {
  expect cut("Ann sat. Bo ran. <Cy> <hid>. Di won. Ed lost.") == ["Bo ran. Cy hid. Di won."]
  expect cut("<Cells>\nThey divide. Some die.") == ["Cells\nThey divide."]
}
