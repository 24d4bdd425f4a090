// The cards, beside the chapter that they're cut from.
import icons { Icon }
import ./card { Card }
import ./card_editor { CardEditor }
import ./desk
import ./faces { Front, ink }
import ./icon_button { IconButton }
import ./library
import ./reader

pub view CardList() {
  <section class="cards" aria-label="Cards" tabindex="-1">
    if desk.cards.is_empty() {
      <div class="empty">
        <Icon name={icons.highlighter}/>
        <h2>"No cards yet"</h2>
        <p>"Highlight something in the chapter, and its card appears here."</p>
      </div>
    } else {
      <h2 class="count">{desk.cards.size.with_noun("card", "cards")}</h2>
    }
    for card in desk.cards key card.group.id { <Preview card={card}/> }
  </section>
}

view Preview(card: Card) {
  live id = card.group.id
  live is_selected = desk.selected_id == @id

  fn choose() {
    desk.pick(@id)
    reader.scroll_to(card.group.highlights[0])
  }

  <article id="card-{@id}" class="paper" class.selected={@is_selected} data-ink={ink(@id)}>
    <button class="plain choose" aria-expanded={@is_selected} on.click={choose()}>
      <Front card={card}/>
    </button>
    <footer>
      <Answers card={card} can_split={@is_selected and card.answers.size > 1}/>
      <IconButton label="Delete card" on.click={desk.remove(@id)}>
        <Icon name={icons.trash_2}/>
      </IconButton>
    </footer>
    if @is_selected { <CardEditor card={card}/> }
    <p class="card-label">{card.label.text()}</p>
  </article>
}

view Answers(card: Card, can_split: Bool) {
  <ul class="answers" aria-label="Answers">
    for i, span in card.group.highlights key i {
      text = card.answers[i].text()
      <li>
        <span>{text}</span>
        if can_split {
          <IconButton
            label="Unlink “{text}”"
            on.click={library.change_deck(deck => deck.unlink(card.group.id, span))}
          >
            <Icon name={icons.unlink}/>
          </IconButton>
          <IconButton
            label="Erase “{text}”"
            on.click={library.change_deck(deck => deck.remove_highlight(card.group.id, span))}
          >
            <Icon name={icons.x}/>
          </IconButton>
        }
      </li>
    }
  </ul>
}
