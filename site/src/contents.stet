// Sorts a chapter's cards into its sections.
import ./card { Card }
import ./outline { Section }

// A section that can be studied. Its depth is how many others it's inside.
pub data Entry { section: Section, depth: Int, count: Int }

pub fn cards_in(section: Section, cards: [Card]) -> List<Card> {
  cards.filter(card => section.is_touched_by(card.group.highlights))
}

// The sections that have cards, in the chapter's order.
pub fn contents_of(sections: [Section], cards: [Card]) -> List<Entry> {
  var entries = List<Entry>()
  for section in sections {
    count = cards.count(card => section.is_touched_by(card.group.highlights))
    if count == 0 { continue }
    depth = entries.count(outer => outer.section.span.covers(section.span))
    entries.push(Entry { section, depth, count })
  }

  entries
}
