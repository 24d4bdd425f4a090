// Chooses the headings that a card has above its passages.
import ./outline { Section }
import ./span { Span }

// A passage that only runs on into the start of a heading isn't one that it leads to.
fn leads_to(section: Section, passage: Span, highlights: [Span]) -> Bool {
  (passage.overlaps(section.span) and passage.to >= section.heading.to)
    or highlights.any(it => passage.covers(it) and it.overlaps(section.span))
}

// The sections whose headings go above this one of a card's passages.
pub fn sections_above(
  passage: Span,
  passages: [Span],
  highlights: [Span],
  sections: [Section],
) -> List<Section> {
  sections.filter(
    section => section.is_touched_by(highlights)
      and not passages.any(it => it.covers(section.heading))
      and passages.first_where(it => leads_to(section, it, highlights)) == passage
  )
}

// The headings are one text, so that an answer is hidden even where it runs from one to the next.
pub fn trail_of(sections: [Section]) -> Text { sections.map(section => section.name).join(" › ") }
