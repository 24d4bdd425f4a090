// Draws the chapter.
import ./library
import ./paragraphs { Paragraph }

pub view Reader() {
  <div class="scroller">
    <article id="chapter" class="paper">
      for paragraph in library.source.paragraphs key paragraph.span.from {
        if paragraph.is_heading {
          <h2><Words paragraph={paragraph}/></h2>
        } else {
          <p dir="auto"><Words paragraph={paragraph}/></p>
        }
      }
    </article>
  </div>
}

view Words(paragraph: Paragraph) {
  for token in library.source.tokens_in(paragraph.span) key token.span.from {
    <span>{token.text}</span>
  }
}
