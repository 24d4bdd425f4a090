// Finds a chapter's sections, from its headings.
import json { Json }
import ./paragraphs { Paragraph }
import ./source { Source }
import ./span { Span }

// Level 1 is the outermost.
pub type Level = Int where 1 <= it <= 3

// The level that the student chose for a paragraph, which is none if she said it's no heading.
pub data Correction { paragraph: Span, level: Level? }

pub Correction is Json

// The span begins with the heading. The name is the heading's text, as a card has it.
pub data Section { span: Span, heading: Span, name: Text }

pub fn Section.is_touched_by(self, highlights: [Span]) -> Bool {
  highlights.any(highlight => highlight.overlaps(@span))
}

data Heading { span: Span, level: Level }

fn guessed_level(heading: Str) -> Level {
  signs = heading.bytes.skip(0, ascii_set("#"))
  number = heading.bytes[..heading.bytes.skip(0, ascii_set("0123456789."))]
  parts = (number.strip_suffix(".") else number).split('.').list()
  match (signs, if parts.all(part => part.size > 0) { parts.size } else { 0 }) {
    (1, _) | (_, 2) => 1
    (2, _) | (_, 3) => 2
    else => 3
  }
}

// It's none if the paragraph isn't a heading.
pub fn level_of(source: Source, corrections: [Correction], paragraph: Paragraph) -> Level? {
  if not paragraph.may_be_heading { return none }
  if corrections.first_where(it => it.paragraph == paragraph.span) is some(hers) {
    return hers.level
  }

  if paragraph.is_heading { guessed_level(source.text_in(paragraph.span)) } else { none }
}

// Markdown may close a heading with signs too, but the one in "C#" is part of its word.
fn without_signs(heading: Str) -> Str {
  rest = heading[heading.bytes.skip(0, ascii_set("#"))..].trim()
  name = match rest.cut_last(' ') {
    (words, some(last)) if last.bytes.all(c => c == '#') => words.trim()
    else => rest
  }

  if name == "" { heading } else { name }
}

// The chapter's sections, in the order of their headings.
pub fn sections_of(source: Source, corrections: [Correction]) -> List<Section> {
  headings = source.paragraphs.filter_map(
    paragraph => level_of(source, corrections, paragraph)
      .map(level => Heading { span: paragraph.span, level })
  )
  last = source.paragraphs.last() else return []

  var sections = List<Section>()
  for at, heading in headings {
    next = headings[at + 1..].first_where(later => later.level <= heading.level)
    sections.push(Section {
      span: Span { from: heading.span.from, to: next?.span.from else last.span.to },
      heading: heading.span,
      name: without_signs(source.text_in(heading.span)),
    })
  }

  sections
}
