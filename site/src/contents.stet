// Sorts a chapter's cards into its sections.
import ./card { Card }
import ./outline { Section }

// A section that can be studied. Its depth is how many others it's inside.
pub data Entry { section: Section, depth: Int, count: Int }

pub fn cards_in(section: Section, cards: [Card]) -> List<Card> {
  claim every card in result { cards.has(card) }
  claim every card in cards {
    result.count(it => it == card)
      == if section.is_touched_by(card.group.highlights) {
        cards.count(it => it == card)
      } else {
        0
      }
  }

  cards.filter(card => section.is_touched_by(card.group.highlights))
}

// The sections that have cards, in the chapter's order.
pub fn contents_of(sections: [Section], cards: [Card]) -> List<Entry> {
  claim result.map(entry => entry.section) == sections.filter(it => cards_in(it, cards).size > 0)
  claim every entry in result { entry.count == cards_in(entry.section, cards).size }

  var entries = List<Entry>()
  for section in sections {
    count = cards.count(card => section.is_touched_by(card.group.highlights))
    if count == 0 { continue }
    depth = entries.count(outer => outer.section.span.covers(section.span))
    entries.push(Entry { section, depth, count })
  }

  entries
}
