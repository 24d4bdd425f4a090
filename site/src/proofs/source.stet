// The steps from a text's lines to its paragraphs and lists.
part of source

proof fn paragraphs_divide(tokens: [Token], lines: [Line], paragraphs: [Paragraph]) {
  require is_divided_into(tokens, spans_of(lines)) and are_paragraphs_in_order(paragraphs)
  require every paragraph in paragraphs { has_whole_lines(paragraph.span, lines) }
  require every line in lines {
    any paragraph in paragraphs { paragraph.span.covers(line.span) }
  }

  claim is_divided_into(tokens, paragraphs.map(paragraph => paragraph.span))
}

proof fn items_divide(tokens: [Token], lines: [Line], text_lines: [Line], list: ItemList) {
  require is_in_order(tokens) and is_divided_into(tokens, spans_of(lines))
  require list.is_made_of(text_lines)
  require every line in text_lines { lines.has(line) }
  require every line in lines { text_lines.has(line) or is_page_number_in(line.span, tokens) }
  claim every item in list.items { has_whole_lines(item.span, lines) }
  claim leaves_no_word_out(list, tokens)
}
