import ./source { Source }
import ./span { Span }

// Reads a text in which each highlight is written between < and >.
pub fn read_marked(marked: Str) -> (Source, List<Span>) {
  var chars = List<Char>(), highlights = List<Span>(), from: Size = 0
  for c in marked.chars {
    match c {
      '<' => from = chars.size
      '>' => highlights.push(Span { from, to: chars.size })
      else => chars.push(c)
    }
  }

  (Source(Text.from_chars(chars)), highlights)
}

// Each section has a "Products", and a sentence that differs from the other's by one word.
pub const respiration: Str = """
  Cells need energy.

  7.1 Glycolysis

  The pathway runs in the cytoplasm. No oxygen is needed.

  Products

  Glycolysis yields pyruvate.

  214

  The net gain is two ATP. Some heat is lost.

  7.2 The Krebs Cycle

  It runs in the matrix. Oxygen is needed.

  Products

  Each turn yields NADH. The net gain is one ATP.

  What slows it?

  Plenty of citrate does.
  """
