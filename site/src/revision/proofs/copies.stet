// The step from one segment's headings to the next one's.
part of copies

proof fn still_open(scopes: [Scope], begun: Int, end: Int, reached: Int, from: Int) {
  require 0 <= begun <= end <= scopes.size and reached <= from
  require every i, scope in scopes { (i < end) == (scope.span.from <= from) }

  spec open = scopes[..end].filter(scope => from < scope.span.to)
  claim open
    == (scopes[..begun].filter(scope => reached < scope.span.to) + scopes[begun..end]).filter(
      scope => from < scope.span.to
    )
  claim open == scopes.filter(scope => scope.span.from <= from < scope.span.to)

  prove scopes[..end] == scopes[..begun] + scopes[begun..end]
  prove scopes[..begun]
      .filter(scope => reached < scope.span.to)
      .filter(scope => from < scope.span.to)
    == scopes[..begun].filter(scope => from < scope.span.to)
  prove scopes == scopes[..end] + scopes[end..]
  prove scopes[end..].filter(scope => scope.span.from <= from < scope.span.to).is_empty()
  prove scopes[..end].filter(scope => scope.span.from <= from < scope.span.to) == open
}
