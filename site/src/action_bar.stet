// The strip under the chapter, which says what can be done next.
import icons { Icon }
import ./desk
import ./faces { ink }
import ./library
import ./reader

// The button that was pressed goes away, so the focus returns to the chapter.
fn toggle_linking() {
  desk.toggle_linking()
  reader.focus()
}

pub view ActionBar() {
  <div
    class="action-bar"
    class.linking={desk.is_linking}
    data-ink={desk.selected.map(card => ink(card.group.id))}
  >
    if desk.selected is some(card) {
      answers = card.answers.map(answer => answer.text()).join(" + ")
      if desk.is_linking {
        <p role="status">"Highlight or click what to blank with " <b>{answers}</b></p>
        <button class="small" on.click={toggle_linking()}>"Cancel"</button>
      } else {
        <p class="chosen wide-only" role="status"><mark>{answers}</mark></p>
        <Actions/>
      }
    } else {
      <p class="muted">"Click a word, or drag across a phrase, to make a card."</p>
    }
  </div>
}

view Actions() {
  if desk.inner_word is some(word) {
    <button
      class="small"
      data-tip="Make another card, for this word alone"
      on.click={
        desk.highlight(word)
        reader.focus()
      }
    >
      <Icon name={icons.plus}/>"Just “{library.source.text_in(word)}”"
    </button>
  }
  <button
    class="small"
    data-tip="Blank another highlight on this card, or hold Shift as you highlight"
    on.click={toggle_linking()}
  >
    <Icon name={icons.link}/>"Link"
  </button>
  <button class="small" on.click={Window.focus("hint")}>
    <Icon name={icons.lightbulb}/>"Write hint"
  </button>
}
