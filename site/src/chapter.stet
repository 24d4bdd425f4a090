import json { Json }
import unicode
import ./deck { Deck }
import ./outline { Correction }
import ./span { Span }

// All that's saved about a chapter. Its cards are cut afresh from this whenever it changes.
pub data Chapter { title: Text, text: Text, deck: Deck, corrections: List<Correction> = [] }

pub Chapter is Json

pub fn Chapter.new(title: Str, text: Str) -> Chapter {
  Chapter { title: unicode.trim(title), text, deck: Deck() }
}

// Takes the place of any earlier correction to the same paragraph.
pub fn Chapter.correct(edit self, correction: Correction) {
  claim self == Chapter { ..old self, corrections: @corrections }
  claim every span: Span {
    @corrections.first_where(it => it.paragraph == span)
      == if span == correction.paragraph {
        some(correction)
      } else {
        (old @corrections).first_where(it => it.paragraph == span)
      }
  }

  match @corrections.find_where(it => it.paragraph == correction.paragraph) {
    some(at) => @corrections[at] = correction
    none => @corrections.push(correction)
  }
}

// A chapter with no title is known by its first words.
pub fn Chapter.name(self) -> Text {
  if @title != "" { return @title }
  unicode.truncate(unicode.trim(@text).cut('\n').0, 40)
}

expect Chapter(" Cells ", "All life has them.").name() == "Cells"
expect Chapter(" ", "\nCells\nAll life has them.").name() == "Cells"
