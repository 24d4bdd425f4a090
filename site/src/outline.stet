// Finds a chapter's sections, from its headings.
import json { Json }
import ./paragraphs { Paragraph, are_paragraphs_in_order }
import ./source { Source }
import ./span { Span }

// Level 1 is the outermost.
pub type Level = Int where 1 <= it <= 3

// The level that the student chose for a paragraph, which is none if she said it's no heading.
pub data Correction { paragraph: Span, level: Level? }

pub Correction is Json

// The span begins with the heading. The name is the heading's text, as a card has it.
pub data Section { span: Span, heading: Span, name: Text }
  where span.from == heading.from and heading.to <= span.to

pub fn Section.is_touched_by(self, highlights: [Span]) -> Bool {
  claim result
    == any highlight in highlights { highlight.from < @span.to and @span.from < highlight.to }

  highlights.any(highlight => highlight.overlaps(@span))
}

data Heading { span: Span, level: Level }

fn guessed_level(heading: Str) -> Level {
  signs = heading.bytes.skip(0, ascii_set("#"))
  number = heading.bytes[..heading.bytes.skip(0, ascii_set("0123456789."))]
  parts = (number.strip_suffix(".") else number).split('.').list()
  match (signs, if parts.all(part => part.size > 0) { parts.size } else { 0 }) {
    (1, _) | (_, 2) => 1
    (2, _) | (_, 3) => 2
    else => 3
  }
}

// It's none if the paragraph isn't a heading.
pub fn level_of(source: Source, corrections: [Correction], paragraph: Paragraph) -> Level? {
  if not paragraph.may_be_heading { return none }
  if corrections.first_where(it => it.paragraph == paragraph.span) is some(hers) {
    return hers.level
  }

  if paragraph.is_heading { guessed_level(source.text_in(paragraph.span)) } else { none }
}

// Markdown may close a heading with signs too, but the one in "C#" is part of its word.
fn without_signs(heading: Str) -> Str {
  rest = heading[heading.bytes.skip(0, ascii_set("#"))..].trim()
  name = match rest.cut_last(' ') {
    (words, some(last)) if last.bytes.all(c => c == '#') => words.trim()
    else => rest
  }

  if name == "" { heading } else { name }
}

pub spec fn are_sections_in_order(sections: [Section]) -> Bool {
  every later in 0..sections.size {
    every earlier in 0..later { sections[earlier].heading.to <= sections[later].heading.from }
  }
}

// The section ends at the next heading whose level is the same or a smaller number, or else with
// the chapter.
spec fn ends_rightly(section: Span, level: Level, headings: [Heading], end: Size) -> Bool {
  (every next in headings {
    next.level > level or next.span.from <= section.from or section.to <= next.span.from
  })
    and (section.to == end
      or any next in headings { next.level <= level and next.span.from == section.to })
}

fn headings_of(source: Source, corrections: [Correction]) -> List<Heading> {
  claim every later in 0..result.size {
    every earlier in 0..later { result[earlier].span.to <= result[later].span.from }
  }

  // They're just the paragraphs that have a level.
  claim every heading in result {
    any paragraph in source.paragraphs {
      paragraph.span == heading.span and level_of(source, corrections, paragraph) == heading.level
    }
  }

  claim every paragraph in source.paragraphs {
    level_of(source, corrections, paragraph) is none or result.any(it => it.span == paragraph.span)
  }

  var headings = List<Heading>()
  for done, paragraph in source.paragraphs {
    invariant every heading in headings {
      done > 0 and heading.span.to <= source.paragraphs[done - 1].span.to
    }

    level = level_of(source, corrections, paragraph) else continue
    headings.push(Heading { span: paragraph.span, level })
  }

  headings
}

// The chapter's sections, in the order of their headings.
pub fn sections_of(source: Source, corrections: [Correction]) -> List<Section> {
  spec all = headings_of(source, corrections)
  claim result.size == all.size and are_sections_in_order(result)
  claim every at, section in result {
    section.heading == all[at].span
      and source.paragraphs.last() is some(last)
      and ends_rightly(section.span, all[at].level, all, last.span.to)
  }

  headings = headings_of(source, corrections)
  end = source.paragraphs.last()?.span.to else return []
  var sections = List<Section>()
  for at, heading in headings {
    invariant sections.size == at and every i, section in sections {
      section.heading == headings[i].span
        and ends_rightly(section.span, headings[i].level, headings, end)
    }

    next = headings[at + 1..].first_where(later => later.level <= heading.level)
    sections.push(Section {
      span: Span { from: heading.span.from, to: next?.span.from else end },
      heading: heading.span,
      name: without_signs(source.text_in(heading.span)),
    })
  }

  sections
}
