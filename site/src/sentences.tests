import ./tokens { tokenize }

// The text has a bar at the end of each sentence but the last.
fn splits_at_bars(marked: Str) {
  text = marked.replace("|", "")
  found =
    sentences_of(tokenize(text)).map(span => Text.from_chars(text.char_list()[span.from..span.to]))
  expect found == marked.split('|').list().map(sentence => "{sentence.trim()}")
}

test "a sentence ends at its stop, and keeps its quotes and notes" {
  splits_at_bars("Paris rose.| Why?| Bread!| 1789 was a hungry year")
  splits_at_bars("He said “Go.”| (They stayed.)| It held.[3][4]| So it began.")
  splits_at_bars("The acid is weak.| pH is near 3.5.| It fell to 3.| Nobody knew.")
  splits_at_bars("北京很大。|它是首都。")
}

test "it keeps its footnote number too" {
  splits_at_bars(
    "Paris rose.1| Why?22| “Bread!”333| It was 1789.¹²| (It was July.)4| It held.[3]5| So."
  )
  splits_at_bars("Paris rose!1789 Came.¹²³⁴ Then.")
}

test "a decimal with no whole part isn't a footnote number" {
  splits_at_bars("A .45 Colt cost $.50 In Ohio.| We found p<.05 (r = +.45 (Table 2)).")
}

test "an abbreviation or an initial doesn't end one" {
  splits_at_bars("Dr. Guillotin met J. P. Marat in St. Cloud.| See Fig. 3 for a map.")
  splits_at_bars("The U.S. Senate met c. 1790, e.g. in New York.")
  splits_at_bars("1. Heat the water . . . and wait.")
  splits_at_bars("“Why?” she asked.")
}

test "unless a new sentence plainly follows" {
  splits_at_bars("Limes have vitamin C.| It prevents scurvy.")
  splits_at_bars("She moved to the U.S.| The war followed.")
}

expect sentences_of([]).is_empty()
