// Lets the student correct the guess at which paragraphs are headings.
import widgets/menus
import ./caret
import ./library
import ./outline { Level }
import ./paragraphs { Paragraph }
import ./reader

table Choice | level: Level? | label: Str      | digit: Literal {
  first      | 1             | "Level 1"       | "1"
  second     | 2             | "Level 2"       | "2"
  third      | 3             | "Level 3"       | "3"
  plain      | none          | "Not a heading" | "0"
}

// All the paragraphs share one menu. This is the one that it's open for.
var target: Paragraph? = none
pub live is_open = @target is not none

// The focus goes back to where it was, and the caret's keys work only in the chapter.
fn open(paragraph: Paragraph) {
  reader.focus()
  @target = paragraph
}

pub fn open_at_caret() {
  word = caret.tip else return
  paragraph = library.source.paragraphs.first_where(it => it.span.covers(word)) else return
  if not paragraph.may_be_heading { return }
  Window.scroll_into_view("level-{paragraph.span.from}")
  open(paragraph)
}

pub fn close() { @target = none }

// A long chapter would have too many of these to tab past, so the keyboard has a shortcut instead.
pub view HeadingButton(paragraph: Paragraph, level: Level?) {
  state = if level is some(number) { "Level {number} heading" } else { "Not a heading" }

  <button
    type="button"
    id="level-{paragraph.span.from}"
    class="ghost icon small"
    data-level={level}
    tabindex="-1"
    aria-haspopup="menu"
    aria-label="{state}. Change"
    data-tip="{state}. Press to change"
    on.pointerdown={event.stop_propagation()}
    on.click={open(paragraph)}
  ></button>
}

pub view HeadingMenu() {
  if @target is some(paragraph) {
    level = library.level_of(paragraph)
    <menus.ContextMenu
      key={paragraph.span.from}
      anchor={:element("#level-{paragraph.span.from}")}
      popup_label="Heading"
      on.close={close()}
    >
      for choice in Choice.all {
        <menus.RadioItem
          checked={choice.level == level}
          aria-keyshortcuts={choice.digit}
          on.click={library.set_level(paragraph, choice.level)}
        >
          {choice.label}
        </menus.RadioItem>
      }
    </menus.ContextMenu>
  }
}
