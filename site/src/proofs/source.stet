// The steps from a text's lines to its paragraphs and lists.
part of source

proof fn paragraphs_divide(tokens: [Token], lines: [Line], paragraphs: [Paragraph]) {
  require is_divided_into(tokens, spans_of(lines)) and are_paragraphs_in_order(paragraphs)
  require every paragraph in paragraphs { has_whole_lines(paragraph.span, lines) }
  require every line in lines {
    any paragraph in paragraphs { paragraph.span.covers(line.span) }
  }

  claim is_divided_into(tokens, paragraphs.map(paragraph => paragraph.span))
}

proof fn items_divide(tokens: [Token], lines: [Line], list: ItemList) {
  require is_divided_into(tokens, spans_of(lines)) and list.is_made_of(lines)
  claim leaves_no_word_out(list, tokens)
}
