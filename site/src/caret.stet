// Highlighting with the keyboard.
import ./desk
import ./library
import ./source { can_end_highlight }
import ./span { Span }

var anchor: Span? = none
pub var tip: Span? = none

// The pointer moves the caret too, but it only shows once a key has been used.
var is_shown = false

pub live covered: Span? = if @is_shown and (@anchor, @tip) is (some(from), some(to)) {
  from.through(to)
} else {
  none
}

pub fn place(token: Span?) {
  @anchor = token
  @tip = token
  @is_shown = false
}

// The caret stops wherever a drag could end, which is on a sign such as "%" as well as on a word.
fn stop_after(at: Int) -> Span? {
  library.source.tokens.first_where(
    token => token.span.from > at and can_end_highlight(token)
  )?.span
}

fn stop_before(at: Int) -> Span? {
  library.source.tokens.last_where(token => token.span.from < at and can_end_highlight(token))?.span
}

fn first_word_of(segment: Span?) -> Span? {
  start = (try segment).from
  library.source.tokens.first_where(token => token.kind == :word and token.span.from >= start)?.span
}

fn move_to(target: Span?, extends: Bool) {
  word = target else return
  if not extends or @anchor is none { @anchor = word }
  @tip = word
  @is_shown = true
  Window.scroll_into_view("word-{word.from}")
}

fn highlight() {
  span = @covered else return
  if @anchor == @tip { desk.tap(span) } else { desk.highlight(span) }
  place(@tip)
}

// Returns false for a key that isn't one of the caret's.
pub fn press(event: KeyEvent) -> Bool {
  if event.alt or event.meta { return false }
  at = @tip?.from else -1
  segments = library.source.segments
  match event.key {
    "ArrowRight" => move_to(stop_after(at), event.shift)
    "ArrowLeft" => move_to(stop_before(at), event.shift)
    "ArrowDown" => move_to(first_word_of(segments.first_where(it => it.from > at)), event.shift)
    "ArrowUp" => move_to(first_word_of(segments.last_where(it => it.to <= at)), event.shift)
    "Enter" => highlight()
    else => return false
  }

  true
}
