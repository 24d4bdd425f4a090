// Cuts a card around a group of highlights.
import ./answer { Answer }
import ./body { Passage, body_of, pieces_of }
import ./cloze { Cloze, Piece, hides_just_the_answers }
import ./context {
  are_separate, explains_it_and_they, explains_introducers, has_context, has_lead_ins,
  has_no_loose_end, has_nothing_more, has_parents, passages_around,
}
import ./deck { Deck, Group }
import ./headings {
  has_headings, has_headings_in_order, headings_are_placed, is_given_no_other, trail_of,
}
import ./label { Label }
import ./outline { Section, are_sections_in_order }
import ./source { Source }
import ./span { Span }
import ./tokenizer { tokenize }
import ./tokens { chars_of }

// The title, the passages with their headings, and the hint are all the words on a card's front,
// except that a printed one also has `front_label`.
pub type Card {
  // This is first because it changes most often, so comparing two cards can stop here.
  pub readonly label: Label,
  pub readonly group: Group,
  pub readonly answers: List<Answer>,
  pub readonly title: Cloze,
  pub readonly passages: List<Passage>,
  pub readonly hint: Cloze,
}
  // No card shows an answer anywhere on its front, or hides a word that gives nothing away.
  claim hides_just_the_answers(@title.pieces, @answers)
  claim hides_just_the_answers(pieces_of(@passages), @answers)
  claim hides_just_the_answers(@hint.pieces, @answers)

pub fn Card.new(
  source: Source,
  sections: [Section],
  title: Str,
  group: Group,
  label: Label = Label { number: 1, total: 1 },
) -> Card {
  claim result.label == label
  claim result.group == group and result.answers.size == group.highlights.size
  claim every i, highlight in group.highlights {
    result.answers[i].tokens == source.tokens_in(highlight)
  }

  // Filling in the blanks gives the source's passage exactly.
  claim every passage in result.passages {
    passage.cloze.filled() == source.tokens_in(passage.span)
  }

  // Each highlight is on the card, and every word that it touches is blanked whole. The highlights
  // of other cards play no part, so it makes no difference how they overlap these.
  claim every highlight in group.highlights {
    any passage in result.passages { passage.span.covers(highlight) }
  }

  claim every passage in result.passages { passage.cloze.asks_for(group.highlights) }

  // The title and the hint are there in full, and have no blanks to answer.
  claim chars_of(result.title.filled()) == title.char_list() and result.title.asks_for([])
  claim chars_of(result.hint.filled()) == group.hint.trim().char_list() and result.hint.asks_for([])

  // The passages are in order, and have all the context that the rules call for, and no more.
  spec spans = result.passages.map(passage => passage.span)
  claim are_separate(source, spans)
  claim has_context(source, group.highlights, group.margin, spans)
  claim explains_it_and_they(source, group.highlights, spans)
  claim has_nothing_more(source, group.highlights, group.margin, spans)
  claim every span in spans { has_no_loose_end(source, group.highlights, span) }

  // A card that's cut from a list says what the list is about, and what its item is inside.
  claim has_lead_ins(source, group.highlights, spans)
  claim has_parents(source, group.highlights, spans)
  claim explains_introducers(source, group.highlights, spans)

  // It has the heading of each section that its highlights touch, and is given no other.
  spec given = result.passages.map(passage => passage.sections)
  claim has_headings(given, spans, group.highlights, sections)
  claim is_given_no_other(given, spans, group.highlights, sections)
  claim if are_sections_in_order(sections) { has_headings_in_order(given) }
  claim every passage in result.passages {
    chars_of(passage.headings.filled()) == trail_of(passage.sections).char_list()
      and passage.headings.asks_for([])
  }

  answers = group.highlights.map(
    highlight => Answer(source.tokens_in(highlight), opens_item: source.opens_item(highlight))
  )
  places = passages_around(source, group.highlights, group.margin)
  passages = body_of(source, sections, places, group.highlights, answers)
  proof headings_are_placed(
    passages.map(passage => passage.sections),
    places,
    group.highlights,
    sections,
  )
  Card {
    label,
    group,
    title: Cloze(tokenize(title), [], answers),
    passages,
    hint: Cloze(tokenize(group.hint.trim()), [], answers),
    answers,
  }
}

// The label as it's printed on the front. An answer such as "3" or "card" is hidden there too.
pub fn Card.front_label(self) -> Cloze {
  claim hides_just_the_answers(result.pieces, @answers)
  claim chars_of(result.filled()) == @label.text().char_list() and result.asks_for([])

  Cloze(tokenize(@label.text()), [], @answers)
}

// The blanks to answer, in order. Linked highlights that overlap make just one.
pub fn Card.blanks(self) -> List<Piece> {
  @passages.flat_map(passage => passage.cloze.pieces.filter(piece => piece.role == :answer))
}

// The cards, and the answers on each, are in the order in which the chapter has them.
pub fn cut_cards(source: Source, sections: [Section], title: Str, deck: Deck) -> List<Card> {
  claim result.size == deck.groups.size
  claim every group in deck.groups {
    any card in result {
      card.group.id == group.id
        and is_permutation(card.group.highlights, group.highlights)
        and (card.group.hint, card.group.margin) == (group.hint, group.margin)
    }
  }

  // So all that `Card.new` claims is true of the cards that the page gets.
  claim every card in result {
    card == Card(source, sections, title, card.group, label: card.label)
  }

  // They're numbered from 1 in that order, with no number skipped or used twice.
  claim every i, card in result {
    card.label == Label { number: i + 1, total: deck.groups.size }
  }

  claim every i in 1..result.size {
    not comes_before(result[i].group.highlights[0], result[i - 1].group.highlights[0])
  }

  claim every card in result {
    every i in 1..card.group.highlights.size {
      not comes_before(card.group.highlights[i], card.group.highlights[i - 1])
    }
  }

  groups = deck.groups.map(group => Group {
    ..group,
    highlights: group.highlights.sorted_by(reading_order),
  })

  ordered = groups.sorted_by(group => reading_order(group.highlights[0]))
  prove every group in ordered {
    every i in 1..group.highlights.size {
      not comes_before(group.highlights[i], group.highlights[i - 1])
    }
  }

  List.filled_by(ordered.size, i => {
    label = Label { number: i + 1, total: ordered.size }
    Card(source, sections, title, ordered[i], label: label)
  })
}

fn reading_order(span: Span) -> (Int, Int) { (span.from, span.to) }

spec fn comes_before(span: Span, other: Span) -> Bool {
  span.from < other.from or (span.from == other.from and span.to < other.to)
}
