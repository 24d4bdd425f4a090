import ./tokenizer { tokenize }

// The text has a bar at the end of each sentence but the last.
fn splits_at_bars(marked: Str) {
  text = marked.replace("|", "")
  found =
    sentences_of(tokenize(text)).map(span => Text.from_chars(text.char_list()[span.from..span.to]))
  expect found == marked.split('|').list().map(sentence => "{sentence.trim()}")
}

test "a sentence ends at its stop, and keeps its quotes and notes" {
  splits_at_bars("Paris rose.| Why?| Bread!| 1789 was a hungry year")
  splits_at_bars("He said “Go.”| (They stayed.)| It held.[3][4]| So it began.")
  splits_at_bars("The acid is weak.| pH is near 3.5.| It fell to 3.| Nobody knew.")
  splits_at_bars("北京很大。|它是首都。")
}

test "it keeps its footnote number too" {
  splits_at_bars(
    "Paris rose.1| Why?22| “Bread!”333| It was 1789.¹²| (It was July.)4| It held.[3]5| So."
  )
  splits_at_bars("Paris rose!1789 Came.¹²³⁴ Then.")
}

test "numbers aren't a footnote's unless just one comma or dash joins each to the next" {
  for numbers in [
    "2,", "2–", ",2", "–2", "2,,3", "2––3", "2, 3", "2/3", "2:3", "2,3456", "1789–99",
  ] {
    splits_at_bars("Paris rose!{numbers} Rome slept.")
  }
}

test "a decimal with no whole part isn't a footnote number" {
  splits_at_bars("A .45 Colt cost $.50 In Ohio.| We found p<.05 (r = +.45 (Table 2)).")
}

test "an abbreviation or an initial doesn't end one" {
  splits_at_bars("Dr. Guillotin met J. P. Marat in St. Cloud.| See Fig. 3 for a map.")
  splits_at_bars("The U.S. Senate met c. 1790, e.g. in New York.")
  splits_at_bars("1. Heat the water . . . and wait.")
  splits_at_bars("“Why?” she asked.")
}

test "unless a new sentence plainly follows" {
  splits_at_bars("Limes have vitamin C.| It prevents scurvy.")
  splits_at_bars("She moved to the U.S.| The war followed.")
}

test "only a period can be an abbreviation's" {
  splits_at_bars("Was it vitamin C?| No!| Limes helped.")
}

test "a Chinese sentence ends at any of its stops, and keeps its closing quote" {
  splits_at_bars("大吗？|很大！|他说「好。」|好")
}

test "a sentence keeps each kind of closing quote and bracket" {
  for closer in `" ' ” ’ ) ] » 」`.words() { splits_at_bars("Paris rose.{closer}| Rome slept.") }
}

// The next tests write out the lists of words again, so that none can go missing unnoticed.
test "no title ends a sentence" {
  for title in "Mr Mrs Dr Prof St Mt Gen Capt Lt Col Gov Rev Sen vs cf e.g i.e approx".words() {
    splits_at_bars("See {title}. The Hague.")
  }
}

test "each other abbreviation ends one only before a usual first word" {
  for short in "etc al Fig Figs No Vol Ch pp ca Eq Ms Jr Sr Inc Ltd Co Jan Feb Aug Sept Oct Nov Dec".words() {
    splits_at_bars("See {short}. 3 and {short}.| The rest is lost.")
  }

  first_words = """
    A An The It Its They Their He His She Her We This That These Those There Such In On At By For
    After Before During When While As If But Yet However Many Most Some Each Both
    """
  for word in first_words.words() {
    splits_at_bars("Limes have vitamin C.| {word} rest is lost.")
  }
}

expect sentences_of([]).is_empty()

test "no two initials end a sentence, and no month or rank does" {
  for initial in "ABCDEFGHIJKLMNOPQRSTUVWXYZ".chars {
    splits_at_bars("We met W. {initial}. Mozart and {initial}. W. Mozart.| A crowd came.")
  }

  for month in "Jan Feb Mar Apr Jun Jul Aug Sep Sept Oct Nov Dec".words() {
    splits_at_bars("It ran from {month}. 12 to 14 {month}.| A crowd came.")
  }

  for rank in "Pres Rep Adm Maj Sgt Fr Mme Ft Dept Univ Ph.D".words() {
    splits_at_bars("We saw {rank}. Lee.| A crowd came.")
  }
}
