// Finds the paragraphs and headings of pasted text.
import ./lines { Line, are_lines_in_order, has_whole_lines, longest_heading, opens_with_bullet }
import ./lists { Item, ItemList, are_lists_in_order }
import ./notes { without_footnote }
import ./span { Span }

// Each item of a list is a paragraph, and only those have a marker. `is_heading` is a guess, which
// the student can correct unless the paragraph is an item or a page number.
pub data Paragraph {
  span: Span,
  is_heading: Bool = false,
  may_be_heading: Bool = false,
  marker: Span? = none,
}

fn ordinary_paragraph(first: Line, last: Line) -> Paragraph {
  claim result.span == first.span.through(last.span) and result.marker is none

  span = first.span.through(last.span)
  ending = last.tokens[..last.tokens.count(token => token.span.to <= span.to)]
  is_heading = span.to - span.from <= longest_heading
    and without_footnote(ending).last()?.kind == :word
    and not opens_with_bullet(first.tokens)
    and not first.is_page_number
  Paragraph { span, is_heading, may_be_heading: not first.is_page_number }
}

pub spec fn are_paragraphs_in_order(paragraphs: [Paragraph]) -> Bool {
  every later in 0..paragraphs.size {
    every earlier in 0..later { paragraphs[earlier].span.to <= paragraphs[later].span.from }
  }
}

pub spec fn is_a_paragraph(item: Item, paragraphs: [Paragraph]) -> Bool {
  any paragraph in paragraphs {
    paragraph.span == item.span and paragraph.marker == item.marker.span
  }
}

fn items_by_start(lists: [ItemList]) -> Map<Size, Item> {
  proved require are_lists_in_order(lists)
  claim every list in lists {
    every item in list.items { result.get(item.span.from) == item }
  }

  claim every from, item in result {
    from == item.span.from and any list in lists { list.items.has(item) }
  }

  claim every _, item in result {
    every _, other in result { item == other or not item.span.overlaps(other.span) }
  }

  prove every list in lists {
    every item in list.items {
      every other_list in lists {
        every other in other_list.items { item == other or not item.span.overlaps(other.span) }
      }
    }
  }

  Map.of(lists.flat_map(list => list.items), item => (item.span.from, item))
}

// Whether these lines begin with one that's no item, after any page numbers.
fn opens_with_prose(lines: [Line], items: Map<Size, Item>) -> Bool {
  claim if result { lines.size > 0 and not items.has(lines[0].span.from) }

  for line in lines {
    if items.has(line.span.from) { return false }
    if not line.is_page_number { return true }
  }

  false
}

// A page number is a paragraph of its own, unless one runs across it.
pub fn paragraphs_of(lines: [Line], lists: [ItemList]) -> List<Paragraph> {
  proved require are_lines_in_order(lines) and are_lists_in_order(lists)
  proved require every list in lists {
    every item in list.items { has_whole_lines(item.span, lines) }
  }

  claim are_paragraphs_in_order(result)
  claim every paragraph in result { has_whole_lines(paragraph.span, lines) }
  claim every line in lines {
    any paragraph in result { paragraph.span.covers(line.span) }
  }

  claim every list in lists {
    every item in list.items { is_a_paragraph(item, result) }
  }

  items = items_by_start(lists)
  prove every _, item in items { has_whole_lines(item.span, lines) }
  var paragraphs = List<Paragraph>(), start = 0
  for at, line in lines {
    invariant 0 <= start <= at and (at < lines.size or start == at)
    invariant are_paragraphs_in_order(paragraphs)
    invariant every paragraph in paragraphs { has_whole_lines(paragraph.span, lines) }
    invariant every paragraph in paragraphs {
      start > 0 and paragraph.span.to <= lines[start - 1].span.to
    }

    invariant every i in 0..start {
      any paragraph in paragraphs { paragraph.span.covers(lines[i].span) }
    }

    invariant every _, item in items {
      is_a_paragraph(item, paragraphs)
        or (at < lines.size
          and (item.span.from == lines[start].span.from or item.span.from > lines[at].span.from))
    }

    invariant if at < lines.size and items.get(lines[start].span.from) is some(item) {
      lines[at].span.to <= item.span.to
    }

    if items.get(lines[start].span.from) is some(item) {
      if line.span.to < item.span.to { continue }
      paragraphs.push(Paragraph { span: item.span, marker: item.marker.span })
    } else {
      goes_on = if line.is_page_number { start < at } else { line.ending == :wrapped }
      if goes_on and opens_with_prose(lines[at + 1..], items) { continue }
      paragraphs.push(ordinary_paragraph(lines[start], line))
    }

    start = at + 1
  }

  paragraphs
}
