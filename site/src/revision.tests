import ./helpers { read_marked }

// Edits the first marked text into the second, and expects the second one's highlights.
fn carries_over(before: Str, after: Str) {
  (source, highlights) = read_marked(before)
  var chapter = Chapter("", source.text)
  for highlight in highlights { _ = chapter.deck.add(highlight) }

  (edited, expected) = read_marked(after)
  expect revised(chapter, "", edited.text).deck.groups.flat_map(group => group.highlights)
    == expected
}

test "highlights stay on their words through edits around them" {
  carries_over(
    "Page 12 <Paris> rose in <July 1789>.",
    "Née Lutèce, <Paris> rose up in <July\n1789>!",
  )
  carries_over("A cell makes a <cell>.", "One old cell makes a new <cell>.")
  carries_over("It is <dominance.2> So.", "It was <dominance.2> So.")
  carries_over("It is <dominance>. So.", "It is <dominance>.2 So.")
  carries_over("In <paris> it rained.", "In <Paris> it rained.")
}

test "a highlight goes if its words change" {
  carries_over("The <Third Estate> met in <1789>.", "The Third and last Estate met in <1789>.")
  carries_over("<Paris> rose.", "Lyon rose.")
}
