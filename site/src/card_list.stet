// The cards, beside the chapter that they're cut from.
import icons { Icon }
import ./card { Card }
import ./desk
import ./faces { Front, ink }
import ./reader

pub view CardList() {
  <section class="cards" aria-label="Cards" tabindex="-1">
    if desk.cards.is_empty() {
      <div class="empty">
        <Icon name={icons.highlighter}/>
        <h2>"No cards yet"</h2>
        <p>"Highlight something in the chapter, and its card appears here."</p>
      </div>
    } else {
      <h2 class="count">{desk.cards.size.with_noun("card", "cards")}</h2>
    }
    for card in desk.cards key card.group.id { <Preview card={card}/> }
  </section>
}

view Preview(card: Card) {
  live id = card.group.id
  live is_selected = desk.selected_id == @id

  fn choose() {
    desk.select(@id)
    reader.scroll_to(card.group.highlights[0])
  }

  <article id="card-{@id}" class="paper" class.selected={@is_selected} data-ink={ink(@id)}>
    <button class="plain choose" aria-expanded={@is_selected} on.click={choose()}>
      <Front card={card}/>
    </button>
    <footer>
      <ul class="answers" aria-label="Answers">
        for i, answer in card.answers key i { <li><span>{answer.text()}</span></li> }
      </ul>
      <button
        class="ghost icon small"
        aria-label="Delete card"
        data-tip="Delete card"
        on.click={desk.remove(@id)}
      >
        <Icon name={icons.trash_2}/>
      </button>
    </footer>
  </article>
}
