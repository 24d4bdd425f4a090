// Finds the paragraphs and headings of pasted text.
import ./lines { Line, longest_heading, opens_with_bullet }
import ./lists { ItemList }
import ./sentences { without_footnote }
import ./span { Span }

// Each item of a list is a paragraph, and only those have a marker.
pub data Paragraph { span: Span, is_heading: Bool = false, marker: Span? = none }

fn ordinary_paragraph(first: Line, last: Line) -> Paragraph {
  span = first.span.through(last.span)
  ending = last.tokens[..last.tokens.count(token => token.span.to <= span.to)]
  is_heading = span.to - span.from <= longest_heading
    and without_footnote(ending).last()?.kind == :word
    and not opens_with_bullet(first.tokens)
  Paragraph { span, is_heading }
}

pub fn paragraphs_of(lines: [Line], lists: [ItemList]) -> List<Paragraph> {
  items = Map.of(lists.flat_map(list => list.items), item => (item.span.from, item))
  var paragraphs = List<Paragraph>(), start = 0
  for at, line in lines {
    if items.get(lines[start].span.from) is some(item) {
      if line.span.to < item.span.to { continue }
      paragraphs.push(Paragraph { span: item.span, marker: item.marker })
    } else {
      if line.ending == :wrapped and not items.has(lines[at + 1].span.from) { continue }
      paragraphs.push(ordinary_paragraph(lines[start], line))
    }

    start = at + 1
  }

  paragraphs
}
