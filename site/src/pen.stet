// The stroke of the highlighter that's being made.
import ./desk
import ./span { Span }

// A stroke runs between two tokens, in either direction.
data Stroke { anchor: Span, tip: Span }

var stroke: Stroke? = none

pub live covered = @stroke.map(it => it.anchor.through(it.tip))

pub fn put_down(token: Span) { @stroke = Stroke { anchor: token, tip: token } }

pub fn drag_to(token: Span) {
  if @stroke is some(stroke) { @stroke = Stroke { ..stroke, tip: token } }
}

// With `links`, the highlight joins the selected card.
pub fn lift(links: Bool) {
  made = @stroke else return
  @stroke = none
  if made.anchor == made.tip {
    desk.tap(made.tip, links: links)
  } else {
    desk.highlight(made.anchor.through(made.tip), links: links)
  }
}

pub fn cancel() { @stroke = none }
