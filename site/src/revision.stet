// Carries a chapter over to an edited text. The work is in revision/, where comparison.stet finds
// the words that survived, and highlights.stet and corrections.stet each decide what may follow
// them.
import ./chapter { Chapter }
import ./revision/copies { Outlined }
import ./revision/corrections { corrections_carried_over, corrects_the_same_words }
import ./revision/highlights { deck_carried_over, has_the_same_words }
import ./source { Source }

// A highlight stays on its words and under its headings. It's dropped if those words have changed,
// its sentence is rewritten, or all that's left of that is another section's copy.
// A correction stays with its paragraph, unless that has changed its words.
pub fn revised(chapter: Chapter, title: Str, text: Str) -> Chapter {
  claim result.title == title and result.text == text
  claim if text == chapter.text {
    result.deck == chapter.deck and result.corrections == chapter.corrections
  } else {
    has_the_same_words(
      result.deck,
      Outlined(Source(text), result.corrections),
      chapter.deck,
      Outlined(Source(chapter.text), chapter.corrections),
    )
      and corrects_the_same_words(
        result.corrections,
        Source(text),
        chapter.corrections,
        Source(chapter.text),
      )
  }

  if text == chapter.text { return Chapter { ..chapter, title } }
  (before, after) = (Source(chapter.text), Source(text))
  corrections = corrections_carried_over(chapter.corrections, before, after)
  deck = deck_carried_over(
    chapter.deck,
    Outlined(before, chapter.corrections),
    Outlined(after, corrections),
  )
  Chapter { title, text, deck, corrections }
}
