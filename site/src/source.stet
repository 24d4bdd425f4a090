import ./lines { Line, has_whole_lines, lines_of, spans_of }
import ./lists { ItemList, are_lists_in_order, lists_of }
import ./notes { without_footnote }
import ./paragraphs { Paragraph, are_paragraphs_in_order, is_a_paragraph, paragraphs_of }
import ./sentences { sentences_of }
import ./span { Span, are_in_order }
import ./tokenizer { is_single_in, is_whole_in, tokenize }
import ./tokens {
  Token, chars_of, has_ends_in, is_accounted_for, is_divided_into, is_in_order, is_page_number_in,
  text_of,
}
import ./word_list { word_list }

part proofs/source

const punctuation = word_list(`. , ; : ! ? ... 。 " ' « » ( ) [ ]`)

// A text that has been read into its words, sentences, paragraphs and lists. A segment is a
// sentence, or a page number that no sentence runs across.
pub type Source {
  pub readonly text: Text,
  pub readonly tokens: List<Token>,
  pub readonly lists: List<ItemList>,
  pub readonly paragraphs: List<Paragraph>,
  pub readonly segments: List<Span>,
  pub readonly sentences: List<Span>,
}
  claim chars_of(@tokens) == @text.char_list()
  claim every token in @tokens { is_whole_in(token, @text.char_list()) }
  claim every token in @tokens { is_single_in(token, @text.char_list()) }
  claim is_in_order(@tokens)
  // Each word is in just one paragraph and just one segment, and no segment leaves its paragraph.
  claim is_divided_into(@tokens, @paragraphs.map(paragraph => paragraph.span))
  claim is_divided_into(@tokens, @segments)
  claim every segment in @segments {
    any paragraph in @paragraphs { paragraph.span.covers(segment) }
  }
  claim are_sentences_of(@sentences, @segments, @tokens)
  // Each word of a list but a page number is in just one item, and each item is a paragraph.
  claim are_lists_in_order(@lists)
  claim every list in @lists { leaves_no_word_out(list, @tokens) }
  claim every list in @lists {
    every item in list.items { is_a_paragraph(item, @paragraphs) }
  }

// The sentences are just the segments that aren't page numbers.
spec fn are_sentences_of(sentences: [Span], segments: [Span], tokens: [Token]) -> Bool {
  are_in_order(sentences)
    and (every sentence in sentences {
      segments.has(sentence) and not is_page_number_in(sentence, tokens)
    })
    and every segment in segments { sentences.has(segment) or is_page_number_in(segment, tokens) }
}

spec fn leaves_no_word_out(list: ItemList, tokens: [Token]) -> Bool {
  opaque

  every token in tokens {
    token.kind == :space
      or token.is_page_number
      or not list.span().overlaps(token.span)
      or any item in list.items { item.span.covers(token.span) }
  }
}

pub fn Source.new(text: Str) -> Source {
  claim result.text == text

  tokens = tokenize(text)
  lines = lines_of(text.char_list(), tokens)
  text_lines = lines.filter(line => not line.is_page_number)
  lists = lists_of(text_lines)
  prove every list in lists {
    leaves_no_word_out(list, tokens)
      and every item in list.items { has_whole_lines(item.span, lines) }
  } by {
    items_divide(tokens, lines, text_lines, list)
  }

  paragraphs = paragraphs_of(lines, lists)
  proof paragraphs_divide(tokens, lines, paragraphs)
  segments = segments_in(tokens, paragraphs)
  Source { text, tokens, lists, paragraphs, segments, sentences: sentences_among(segments, tokens) }
}

fn sentences_among(segments: [Span], tokens: [Token]) -> List<Span> {
  proved require is_in_order(tokens) and are_in_order(segments)
  claim are_sentences_of(result, segments, tokens)

  segments.filter(segment => not is_page_number_in(segment, touched_by(tokens, segment)))
}

fn segments_in(tokens: [Token], paragraphs: [Paragraph]) -> List<Span> {
  proved require is_in_order(tokens)
  proved require is_divided_into(tokens, paragraphs.map(paragraph => paragraph.span))
  claim is_divided_into(tokens, result)
  claim every segment in result {
    any paragraph in paragraphs { paragraph.span.covers(segment) }
  }

  prove are_paragraphs_in_order(paragraphs)
  var segments = List<Span>()
  for at, paragraph in paragraphs {
    invariant every segment in segments {
      any i in 0..at { paragraphs[i].span.covers(segment) }
    }

    invariant every i in 0..at {
      every token in tokens {
        not paragraphs[i].span.covers(token.span) or is_accounted_for(token, segments)
      }
    }

    segments += paragraph_segments(tokens, paragraph)
  }

  segments
}

fn paragraph_segments(tokens: [Token], paragraph: Paragraph) -> List<Span> {
  proved require is_in_order(tokens) and has_ends_in(paragraph.span, tokens)
  claim are_in_order(result)
  claim every segment in result {
    has_ends_in(segment, tokens) and paragraph.span.covers(segment)
  }

  claim every token in tokens {
    not paragraph.span.covers(token.span) or is_accounted_for(token, result)
  }

  sentences_of(touched_by(tokens, paragraph.span), marker: paragraph.marker)
}

// The range of the tokens that a span touches, even by one character.
fn range_touched(tokens: [Token], span: Span) -> (Int, Int) {
  proved require is_in_order(tokens)
  claim 0 <= result.0 <= result.1 <= tokens.size
  claim every at, token in tokens { token.span.overlaps(span) == (result.0 <= at < result.1) }

  first = tokens.partition_point(token => token.span.to <= span.from)
  (first, tokens.partition_point(token => token.span.from < span.to))
}

fn touched_by(tokens: [Token], span: Span) -> [Token] {
  proved require is_in_order(tokens)
  claim is_in_order(result)
  claim every token in result { tokens.has(token) and token.span.overlaps(span) }
  claim every token in tokens { result.has(token) or not token.span.overlaps(span) }

  (first, end) = range_touched(tokens, span)
  tokens[first..end]
}

// A span that cuts into a word gets all of that word.
pub fn Source.tokens_in(self, span: Span) -> [Token] {
  // The result is an unbroken run of the text, with all the tokens that the span touches.
  spec touched = range_touched(@tokens, span)
  claim result == @tokens[touched.0..touched.1]
  claim is_in_order(result)

  touched_by(@tokens, span)
}

pub fn Source.text_in(self, span: Span) -> Text { text_of(@tokens_in(span)) }

fn Source.paragraph_at(self, from: Size) -> Int {
  @paragraphs.partition_point(paragraph => paragraph.span.to <= from)
}

pub fn Source.opens_item(self, span: Span) -> Bool {
  @paragraphs.get(@paragraph_at(span.from))?.marker?.overlaps(span) else false
}

// What a sentence says, which leaves out its item's marker and any footnote or page number.
pub fn Source.wording_of(self, sentence: Span) -> List<Token> {
  start = @paragraphs[@paragraph_at(sentence.from)].marker?.to else 0
  without_footnote(@tokens_in(sentence))
    .filter(token => token.span.from >= start and not token.is_page_number)
}

// The position of the sentence or heading just before a list's first item.
pub fn Source.lead_in(self, list: ItemList) -> Int? {
  spec start = list.items[0].span.from
  claim if result is some(found) { @sentences[found].to <= start }
  claim every at, sentence in @sentences {
    sentence.to > start or (result is some(found) and at <= found)
  }

  @sentences.find_last_where(sentence => sentence.to <= list.items[0].span.from)
}

pub fn Source.breaks_in(self, span: Span) -> List<Size> {
  claim every from: Size {
    result.has(from)
      == (span.from < from < span.to and @paragraphs.any(paragraph => paragraph.span.from == from))
  }

  first = @paragraphs.partition_point(paragraph => paragraph.span.from <= span.from)
  end = @paragraphs.partition_point(paragraph => paragraph.span.from < span.to)
  @paragraphs[first..end].map(paragraph => paragraph.span.from)
}

// Turns a stroke of the pen into a highlight, which has whole words and no stray punctuation at its
// ends. Returns none if there's nothing in it to remember.
pub fn Source.snap(self, stroke: Span) -> Span? {
  spec touched = @tokens_in(stroke)
  claim if touched.any(token => can_end_highlight(token) and token.key != "") { result is not none }
  claim if result is some(highlight) { has_ends_in(highlight, touched) }
  claim if result is some(highlight) { sheds_only_punctuation(highlight, touched) }

  tokens = @tokens_in(stroke)
  first = try tokens.find_where(can_end_highlight)
  last = try tokens.find_last_where(can_end_highlight)
  kept = tokens[first..=last]
  if kept.all(token => token.key.is_empty()) { return none }

  closes_bracket = tokens.get(last + 1) is some(next)
    and next.kind == :symbol
    and next.key == ")"
    and kept.any(token => token.key == "(")
  tokens[first].span.through(tokens[if closes_bracket { last + 1 } else { last }].span)
}

// The highlight has all of each word, and no punctuation at its ends but its own closing bracket.
spec fn sheds_only_punctuation(highlight: Span, touched: [Token]) -> Bool {
  opens_bracket = any token in touched { token.key == "(" and highlight.covers(token.span) }
  every token in touched {
    if can_end_highlight(token) {
      highlight.covers(token.span)
    } else {
      token.span.from != highlight.from
        and (token.span.to != highlight.to or (token.key == ")" and opens_bracket))
    }
  }
}

pub fn can_end_highlight(token: Token) -> Bool {
  claim token.kind == :symbol or result == (token.kind == :word)

  token.kind == :word or (token.kind == :symbol and not is_punctuation(token))
}

// Every dash has an empty key, so a long one is told from a minus sign by its text.
fn is_punctuation(token: Token) -> Bool { punctuation.has(token.key) or token.text == "—" }
