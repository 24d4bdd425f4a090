// Draws the sides of a card.
import icons { Icon }
import ./card { Card }
import ./cloze { Cloze, Piece }
import ./headings { trail_of }
import ./tokens { text_of }

// Which of the style sheet's five highlighters a card has.
pub fn ink(id: Int) -> Int { id.floor_mod(5) }

// Every word on the front comes from a Cloze, since even "Hint" or a number could be the answer.
pub view Front(card: Card, has_label: Bool = false) {
  <div class="face front" dir="auto" data-ink={ink(card.group.id)}>
    if card.title.pieces.size > 0 { <p class="title"><Blanked cloze={card.title}/></p> }
    <div class="body">
      for i, passage in card.passages key i {
        if passage.sections.size > 0 {
          <p class="headings"><Blanked cloze={passage.headings}/></p>
        }
        <p class="passage">
          <Blanked cloze={passage.cloze} breaks={passage.breaks}/>
        </p>
      }
    </div>
    if card.hint.pieces.size > 0 {
      <p class="hint"><Icon name={icons.lightbulb}/><span><Blanked cloze={card.hint}/></span></p>
    }
    if has_label {
      <p class="card-label" dir="ltr"><Blanked cloze={card.front_label()}/></p>
    }
  </div>
}

// Every blank has the same width, so that it doesn't even give away the answer's length.
view Blanked(cloze: Cloze, breaks: [Size] = []) {
  for i, piece in cloze.pieces key i {
    if opens_line(piece, breaks) { <br/> }
    match piece.role {
      :shown => <Lines piece={piece} breaks={breaks}/>
      :answer => <span class="blank" role="img" aria-label="blank">"_____"</span>
      :repeat => <span class="repeat" role="img" aria-label="hidden">"•••"</span>
    }
  }
}

// The card's passages as the chapter has them, with the answers highlighted.
pub view FilledPassages(card: Card) {
  for at, passage in card.passages key at {
    if passage.sections.size > 0 { <p class="headings">{trail_of(passage.sections)}</p> }
    <p class="passage">
      for i, piece in passage.cloze.pieces key i {
        if opens_line(piece, passage.breaks) { <br/> }
        if piece.role == :answer {
          <mark><Lines piece={piece} breaks={passage.breaks}/></mark>
        } else {
          <Lines piece={piece} breaks={passage.breaks}/>
        }
      }
    </p>
  }
}

fn opens_line(piece: Piece, breaks: [Size]) -> Bool {
  piece.tokens.first() is some(first) and breaks.has(first.span.from)
}

// Begins a line for each paragraph, so that a heading doesn't run into the sentence after it.
view Lines(piece: Piece, breaks: [Size]) {
  lines = piece.tokens.chunks_by(token => breaks.count(at => at <= token.span.from)).map(text_of)

  for i, line in lines key i {
    if i > 0 { <br/> }
    "{line}"
  }
}

pub view Back(card: Card, has_label: Bool = false) {
  blanks = card.blanks()

  <div class="face back" dir="auto" data-ink={ink(card.group.id)}>
    <ol class="answer-list" class.numbered={blanks.size > 1}>
      for i, blank in blanks key i { <li>{blank.text()}</li> }
    </ol>
    <div class="source"><FilledPassages card={card}/></div>
    if has_label { <p class="card-label" dir="ltr">{card.label.text()}</p> }
  </div>
}
