import ./source { Source }
import ./span { Span }

// Reads a text in which each highlight is written between < and >.
pub fn read_marked(marked: Str) -> (Source, List<Span>) {
  var chars = List<Char>(), highlights = List<Span>(), from: Size = 0
  for c in marked.chars {
    match c {
      '<' => from = chars.size
      '>' => highlights.push(Span { from, to: chars.size })
      else => chars.push(c)
    }
  }

  (Source(Text.from_chars(chars)), highlights)
}
