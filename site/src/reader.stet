// Draws the chapter with its highlights, and lets the pointer and the keys add more.
import browser
import ./caret
import ./desk { Highlight }
import ./faces { ink }
import ./heading_menu { HeadingButton, HeadingMenu }
import ./library
import ./paragraphs { Paragraph }
import ./pen
import ./span { Span }

// Each paragraph's highlights, by where it begins, so that it doesn't have to search them all.
live paragraph_highlights = by_paragraph(desk.highlights, library.source.paragraphs)

fn by_paragraph(highlights: [Highlight], paragraphs: [Paragraph]) -> Map<Size, List<Highlight>> {
  var found = Map<Size, List<Highlight>>()
  for highlight in highlights {
    first = paragraphs.partition_point(it => it.span.to <= highlight.span.from)
    for paragraph in paragraphs[first..] {
      if not paragraph.span.overlaps(highlight.span) { break }
      found.get_or_insert(paragraph.span.from, []).push(highlight)
    }
  }

  found
}

fn token_under(x: F64, y: F64) -> Span? {
  element = try document.element_from_point(x, y)
  from = try Size.of(try element.id.strip_prefix("word-")?.to_int())
  library.source.tokens_in(Span { from, to: from + 1 }).first()?.span
}

pub fn scroll_to(span: Span) {
  word = document.get_element_by_id("word-{span.from}") else return
  word.scroll_into_view(block: :center)
}

pub fn focus() {
  if document.get_element_by_id("chapter")?.as<HTMLElement>() is some(chapter) {
    chapter.focus(prevent_scroll: true)
  }
}

pub view Reader() {
  <div class="scroller">
    <article
      id="chapter"
      class="paper"
      tabindex="0"
      aria-label="Chapter. Arrows move by word, Shift selects, Enter highlights and O sets a heading."
      on.keydown={if caret.press(event) { event.prevent_default() }}
      on.pointerdown={
        if event.button == 0 and token_under(event.client_x, event.client_y) is some(token) {
          pen.put_down(token)
          caret.place(token)
        }
      }
      on.pointermove={
        if pen.covered is not none and token_under(event.client_x, event.client_y) is some(token) {
          pen.drag_to(token)
        }
      }
      on.pointerup={pen.lift(event.shift)}
      on.pointercancel={pen.cancel()}
    >
      for paragraph in library.source.paragraphs key paragraph.span.from {
        <Block paragraph={paragraph}/>
      }
    </article>
    <CaretAnnouncement/>
    <HeadingMenu/>
  </div>
}

view Block(paragraph: Paragraph) {
  live level = library.level_of(paragraph)

  <div class="block" class.heading={@level is not none}>
    if paragraph.may_be_heading { <HeadingButton paragraph={paragraph} level={@level}/> }
    match @level {
      some(1) => <h2 dir="auto"><Words paragraph={paragraph}/></h2>
      some(2) => <h3 dir="auto"><Words paragraph={paragraph}/></h3>
      some(_) => <h4 dir="auto"><Words paragraph={paragraph}/></h4>
      none => <p dir="auto"><Words paragraph={paragraph}/></p>
    }
  </div>
}

view CaretAnnouncement() {
  <div class="sr-only" aria-live="polite">
    if caret.covered is some(span) { {library.source.text_in(span)} }
  </div>
}

fn if_in(paragraph: Paragraph, span: Span?) -> Span? {
  if paragraph.span.overlaps(try span) { span } else { none }
}

view Words(paragraph: Paragraph) {
  // Each of these is narrowed to the paragraph, so that a change elsewhere doesn't redraw it.
  live highlights: List<Highlight> = @paragraph_highlights.get(paragraph.span.from) else []
  live stroke = if_in(paragraph, pen.covered)
  live cursor = if_in(paragraph, caret.covered)
  live passages = desk.selected_passages.filter(span => span.overlaps(paragraph.span))

  for token in library.source.tokens_in(paragraph.span) key token.span.from {
    inks = @highlights.filter(it => it.span.overlaps(token.span)).map(it => ink(it.id))
    <span
      id="word-{token.span.from}"
      data-ink={inks.first()}
      class.word={token.kind == :word}
      class.shared={inks.size > 1}
      class.stroked={@stroke?.covers(token.span) else false}
      class.caret={@cursor?.covers(token.span) else false}
      class.on-card={@passages.any(span => span.covers(token.span))}
    >
      {token.text}
    </span>
  }
}
