// Places each item of a list, as a sibling or a child of an earlier one.
import ./markers { Kind, Marker, comes_after }
import ./span { Span }

// Text that's copied from a page may be off by this many spaces.
const indent_slack = 1

data Placed { span: Span, kind: Kind, label: Text, indent: Int }

// The last item so far and its parents, with the outermost first.
pub type Nesting { open: List<Placed> }

pub fn Nesting.new() -> Nesting { Nesting { open: [] } }

fn Nesting.sibling(self, kind: Kind, indent: Int) -> Int? {
  @open.find_last_where(item => item.kind == kind and (item.indent - indent).abs() <= indent_slack)
}

// An "i", "v" or "x" is a letter where it would be the next sibling of "h", "u" or "w".
fn Nesting.kind_of(self, marker: Marker, indent: Int) -> Kind {
  :roman(is_capital) = marker.kind else return marker.kind
  at = @sibling(:letter(is_capital), indent) else return marker.kind
  is_letter = marker.label.size == 1 and comes_after(marker.label, @open[at].label)
  if is_letter { :letter(is_capital) } else { marker.kind }
}

// Places the next item, and returns its parents.
pub fn Nesting.add(edit self, span: Span, marker: Marker, indent: Int) -> List<Span> {
  kind = @kind_of(marker, indent)
  if @sibling(kind, indent) is some(at) { @open.truncate(at) }
  parents = @open.map(parent => parent.span)
  @open.push(Placed { span, kind, label: marker.label, indent })
  parents
}
