// Draws the chapter with its highlights, and lets the pointer add more.
import browser
import ./desk { Mark }
import ./faces { ink }
import ./library
import ./paragraphs { Paragraph }
import ./pen
import ./span { Span }

fn token_under(x: F64, y: F64) -> Span? {
  element = try document.element_from_point(x, y)
  from = try Size.of(try element.id.strip_prefix("word-")?.to_int())
  library.source.tokens_in(Span { from, to: from + 1 }).first()?.span
}

pub fn scroll_to(span: Span) {
  word = document.get_element_by_id("word-{span.from}") else return
  word.scroll_into_view(block: :center)
}

pub view Reader() {
  <div class="scroller">
    <article
      id="chapter"
      class="paper"
      on.pointerdown={
        if event.button == 0 and token_under(event.client_x, event.client_y) is some(token) {
          pen.put_down(token)
        }
      }
      on.pointermove={
        if pen.covered is not none and token_under(event.client_x, event.client_y) is some(token) {
          pen.drag_to(token)
        }
      }
      on.pointerup={pen.lift(event.shift)}
      on.pointercancel={pen.cancel()}
    >
      for paragraph in library.source.paragraphs key paragraph.span.from {
        if paragraph.is_heading {
          <h2 dir="auto"><Words paragraph={paragraph}/></h2>
        } else {
          <p dir="auto"><Words paragraph={paragraph}/></p>
        }
      }
    </article>
  </div>
}

view Words(paragraph: Paragraph) {
  // Each of these is narrowed to the paragraph, so that a change elsewhere doesn't redraw it.
  live marks: List<Mark> = desk.marks.filter(mark => mark.span.overlaps(paragraph.span))
  live stroke = if pen.covered is some(span) and span.overlaps(paragraph.span) {
    some(span)
  } else {
    none
  }

  live passages = desk.selected_passages.filter(span => span.overlaps(paragraph.span))

  for token in library.source.tokens_in(paragraph.span) key token.span.from {
    inks = @marks.filter(mark => mark.span.overlaps(token.span)).map(mark => ink(mark.id))
    <span
      id="word-{token.span.from}"
      data-ink={inks.first()}
      class.word={token.kind == :word}
      class.shared={inks.size > 1}
      class.stroked={@stroke?.covers(token.span) else false}
      class.on-card={@passages.any(span => span.covers(token.span))}
    >
      {token.text}
    </span>
  }
}
