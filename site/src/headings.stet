// Chooses the headings that a card has above its passages.
import ./outline { Section, are_sections_in_order }
import ./span { Span, are_in_order }

// A passage that only runs on into the start of a heading isn't one that it leads to.
fn leads_to(section: Section, passage: Span, highlights: [Span]) -> Bool {
  (passage.overlaps(section.span) and passage.to >= section.heading.to)
    or highlights.any(it => passage.covers(it) and it.overlaps(section.span))
}

// The sections whose headings go above this one of a card's passages.
pub fn sections_above(
  passage: Span,
  passages: [Span],
  highlights: [Span],
  sections: [Section],
) -> List<Section> {
  claim if are_sections_in_order(sections) { are_sections_in_order(result) }

  sections.filter(
    section => section.is_touched_by(highlights)
      and not passages.any(it => it.covers(section.heading))
      and passages.first_where(it => leads_to(section, it, highlights)) == passage
  )
}

// The "›" is a mark, so an answer is hidden even where it runs from one heading to the next.
pub fn trail_of(sections: [Section]) -> Text { sections.map(section => section.name).join(" › ") }

// In these rules, `given` has the sections whose headings are above each of a card's passages.
pub spec fn has_headings(
  given: [List<Section>],
  passages: [Span],
  highlights: [Span],
  sections: [Section],
) -> Bool {
  opaque

  every section in sections {
    not section.is_touched_by(highlights)
      or given.any(above => above.has(section))
      or passages.any(passage => passage.covers(section.heading))
  }
}

// A heading goes above a passage in its own section. No passage has it whole, and no earlier one
// gets as far as its end.
pub spec fn is_given_no_other(
  given: [List<Section>],
  passages: [Span],
  highlights: [Span],
  sections: [Section],
) -> Bool {
  opaque

  given.size == passages.size and every at, above in given {
    every section in above {
      sections.has(section)
        and section.is_touched_by(highlights)
        and passages[at].overlaps(section.span)
        and (every passage in passages { not passage.covers(section.heading) })
        and every earlier in 0..at { passages[earlier].to < section.heading.to }
    }
  }
}

// So no heading comes twice.
pub spec fn has_headings_in_order(given: [List<Section>]) -> Bool {
  opaque

  every at, above in given {
    are_sections_in_order(above) and every earlier in 0..at {
      every first in given[earlier] {
        every second in above { first.heading.to <= second.heading.from }
      }
    }
  }
}

pub proof fn headings_are_placed(
  given: [List<Section>],
  passages: [Span],
  highlights: [Span],
  sections: [Section],
) {
  require are_in_order(passages) and given.size == passages.size
  require every highlight in highlights { passages.any(passage => passage.covers(highlight)) }
  require every at, above in given {
    above == sections_above(passages[at], passages, highlights, sections)
  }

  claim has_headings(given, passages, highlights, sections)
  claim is_given_no_other(given, passages, highlights, sections)
  claim if are_sections_in_order(sections) { has_headings_in_order(given) }

  prove every section in sections {
    if section.is_touched_by(highlights) and not passages.any(it => it.covers(section.heading)) {
      given.any(above => above.has(section))
    }
  } by {
    prove passages.any(it => leads_to(section, it, highlights))
    if passages.find_where(it => leads_to(section, it, highlights)) is some(at) {
      prove passages.first_where(it => leads_to(section, it, highlights)) == passages[at]
      prove given[at].has(section)
    }
  }
}
