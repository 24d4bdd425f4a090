// Cuts the body of a card, which is its passages and the headings above them.
import ./answer { Answer }
import ./cloze {
  Cloze, Piece, Repeats, hides_just_the_answers, hides_just_the_answers_in, parts_join, tokens_in,
}
import ./headings { sections_above, trail_of }
import ./outline { Section }
import ./source { Source }
import ./span { Span }
import ./tokenizer { tokenize }
import ./tokens { Token, chars_of }

// `breaks` are the places in a passage where a new paragraph begins. The headings of `sections` go
// above it.
pub data Passage {
  span: Span,
  cloze: Cloze,
  breaks: List<Size>,
  sections: List<Section>,
  headings: Cloze,
}

// All that's in a body, in the order in which it's read.
pub spec fn pieces_of(body: [Passage]) -> [Piece] {
  body.flat_map(passage => passage.headings.pieces + passage.cloze.pieces)
}

// With its blanks filled in, the passage is just what the chapter has, and so are its headings. The
// blanks to answer are the words that the highlights touch, and no heading has one.
spec fn Passage.is_cut_from(self, source: Source, highlights: [Span]) -> Bool {
  @cloze.filled() == source.tokens_in(@span)
    and @cloze.asks_for(highlights)
    and chars_of(@headings.filled()) == trail_of(@sections).char_list()
    and @headings.asks_for([])
}

// Cuts a passage at each of the spans. They're searched as one text, since that's how they're read.
pub fn body_of(
  source: Source,
  sections: [Section],
  spans: [Span],
  highlights: [Span],
  answers: [Answer],
) -> List<Passage> {
  claim result.map(passage => passage.span) == spans
  claim every passage in result {
    passage.is_cut_from(source, highlights)
      and passage.sections == sections_above(passage.span, spans, highlights, sections)
  }

  claim hides_just_the_answers(pieces_of(result), answers)

  above = spans.map(span => sections_above(span, spans, highlights, sections))
  trails = above.map(it => tokenize(trail_of(it)))
  texts = List.filled_by(spans.size, i => trails[i] + source.tokens_in(spans[i]))
  whole = texts.flat_map(text => text)
  repeats = Repeats(whole, answers)

  var body = List<Passage>(), start = 0
  for i, span in spans {
    invariant body.map(passage => passage.span) == spans[..i]
    invariant every passage in body {
      passage.is_cut_from(source, highlights)
        and passage.sections == sections_above(passage.span, spans, highlights, sections)
    }

    invariant tokens_in(pieces_of(body)) == joined(texts[..i]) and start == joined(texts[..i]).size
    invariant hides_just_the_answers_in(pieces_of(body), whole, 0, answers)

    prove texts == texts[..i] + [texts[i]] + texts[i + 1..]
    prove whole == joined(texts[..i]) + trails[i] + source.tokens_in(span) + joined(texts[i + 1..])
    (middle, end) = (start + trails[i].size, start + texts[i].size)
    (headings, cloze) = (repeats.cloze(start, middle, []), repeats.cloze(middle, end, highlights))
    proof parts_join(pieces_of(body), headings.pieces, whole, answers)
    proof parts_join(pieces_of(body) + headings.pieces, cloze.pieces, whole, answers)
    spec so_far = pieces_of(body) + headings.pieces + cloze.pieces
    body.push(Passage { span, cloze, breaks: source.breaks_in(span), sections: above[i], headings })
    prove pieces_of(body) == so_far
    start = end
  }

  body
}

spec fn joined(texts: [List<Token>]) -> [Token] { texts.flat_map(text => text) }
