// Finds the term in a highlight. A drag may also take in a bullet, emphasis or a note, but
// "mitosis" still gives away "• **Mitosis**.[3]".
import ./markers { marker_at }
import ./notes { is_part_of_note, without_note }
import ./punctuation { is_trimming }
import ./tokens { Token, text_of }

// How many of the first tokens are a marker. The "E." of "E. coli" is one only if it opens an item.
fn marker_size(tokens: [Token], opens_item: Bool) -> Size {
  claim result <= tokens.size and every at in 0..result { tokens[at].kind != :space }
  claim result == 0 or marker_at(text_of(tokens).char_list(), 0) is not none

  marker = marker_at(text_of(tokens).char_list(), 0) else return 0
  if marker.may_be_initial and not opens_item { return 0 }
  tokens.find_where(token => token.kind == :space) else 0
}

// The term is an unbroken run of the highlight. It leaves out no word, apart from a marker's label
// before it and a note's numbers after it.
pub spec fn is_term_of(term: [Token], highlight: [Token], opens_item: Bool) -> Bool {
  any from in 0..=highlight.size - term.size {
    term == highlight[from..from + term.size]
      and (every at in 0..from {
        is_trimming(highlight[at]) or at < marker_size(highlight, opens_item)
      })
      and every at in from + term.size..highlight.size {
        is_trimming(highlight[at]) or is_part_of_note(highlight[at])
      }
  }
}

pub fn term_of(highlight: [Token], opens_item: Bool = false) -> [Token] {
  claim is_term_of(result, highlight, opens_item)

  said = without_note(highlight)
  start = marker_size(highlight, opens_item)
  first = said[start..].find_where(token => not is_trimming(token)) else return highlight
  last = said.find_last_where(token => not is_trimming(token)) else return highlight
  said[start + first..=last]
}

// Leaves out the marks, and any white space that would then come first.
pub fn without_marks(highlight: [Token]) -> List<Token> {
  claim not result.any(token => token.is_mark)
  claim result.filter(token => not token.is_silent())
    == highlight.filter(token => not token.is_silent())

  start = highlight.find_where(token => not token.is_silent()) else return []
  highlight[start..].filter(token => not token.is_mark)
}
