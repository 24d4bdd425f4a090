import unicode
import ./card { Card }
import ./cloze { Cloze }
import ./context { Margin }
import ./deck { Group }
import ./outline { sections_of }
import ./source { Source }
import ./span { Span }

// Reads a text in which each highlight is written between < and >.
pub fn read_marked(marked: Str) -> (Source, List<Span>) {
  var chars = List<Char>(), highlights = List<Span>(), from: Size = 0
  for c in marked.chars {
    match c {
      '<' => from = chars.size
      '>' => highlights.push(Span { from, to: chars.size })
      else => chars.push(c)
    }
  }

  (Source(Text.from_chars(chars)), highlights)
}

// A blank to answer is written as _, and a hidden repeat as ~.
pub fn drawn(cloze: Cloze) -> Text {
  cloze.pieces
    .map(piece => match piece.role {
      :shown => piece.text()
      :answer => "_"
      :repeat => "~"
    })
    .join("")
}

// The passages, with … for each dotted line. Any headings come before their passage, in brackets.
pub fn drawn_body(card: Card) -> Text {
  card.passages
    .map(passage => if passage.sections.is_empty() {
      drawn(passage.cloze)
    } else {
      "[{drawn(passage.headings)}] {drawn(passage.cloze)}"
    })
    .join(" … ")
}

// A card, with each part of its front as it's drawn.
pub data DrawnCard { card: Card, title: Text, body: Text, hint: Text }

pub fn DrawnCard.front(self) -> (Text, Text, Text) { (@title, @body, @hint) }

// The body, and the answers with a bar between each and the next.
pub fn DrawnCard.sides(self) -> (Text, Text) {
  (@body, @card.answers.map(answer => answer.text()).join("|"))
}

// The one card that links a text's highlights. They're taken as they're written, as saved ones are,
// unless it `snaps` each as the pen does a stroke. It has no headings unless it `finds_sections`.
pub fn drawn_card(
  marked: Str,
  snaps: Bool = false,
  finds_sections: Bool = false,
  title: Str = "",
  hint: Str = "",
  margin: Margin = Margin {},
) -> DrawnCard {
  (source, strokes) = read_marked(marked)
  highlights = if snaps { strokes.filter_map(stroke => source.snap(stroke)) } else { strokes }
  sections = if finds_sections { sections_of(source, []) } else { [] }
  card = Card(source, sections, title, Group { id: 0, highlights, hint, margin })
  DrawnCard { title: drawn(card.title), body: drawn_body(card), hint: drawn(card.hint), card }
}

pub fn letters_of(text: Str) -> Text { Text.from_chars(text.char_list().filter(unicode.is_letter)) }

// Each section has a "Products", and a sentence that differs from the other's by one word.
pub const respiration: Str = """
  Cells need energy.

  7.1 Glycolysis

  The pathway runs in the cytoplasm. No oxygen is needed.

  Products

  Glycolysis yields pyruvate.

  214

  The net gain is two ATP. Some heat is lost.

  7.2 The Krebs Cycle

  It runs in the matrix. Oxygen is needed.

  Products

  Each turn yields NADH. The net gain is one ATP.

  What slows it?

  Plenty of citrate does.
  """
