// The selected card's hint, and how much of the chapter it has.
import icons { Icon }
import ./card { Card }
import ./context { Margin, reason_to_pull_in }
import ./icon_button { IconButton }
import ./library
import ./reader

pub view CardEditor(card: Card) {
  live margin = card.group.margin

  // A lead-in may open the chapter, and still leave sentences to add between it and the item.
  live own_passage = card.passages.first_where(it => it.span.covers(card.group.highlights[0]))
  live has_more_before =
    @own_passage?.span.from is some(from) and library.source.sentences.any(it => it.from < from)
  live has_more_after =
    card.passages.last()?.span.to is some(to) and library.source.sentences.any(it => it.to > to)

  fn set_margin(wanted: Margin) {
    library.change_deck(deck => deck.set_margin(card.group.id, wanted))
  }

  <div class="editor">
    <input
      id="hint"
      aria-label="Hint"
      placeholder="Add a hint"
      autocomplete="off"
      value={card.group.hint}
      on.input={library.set_hint(card.group.id, value)}
      on.keydown.enter={reader.focus()}
    />
    if card.hint.count_repeats() > 0 {
      <p class="alert warning" role="status">
        "Your hint gives the answer away, so that part is hidden."
      </p>
    }
    <div class="margins">
      <span class="muted">"Extra sentences"</span>
      <Stepper
        side="before"
        count={@margin.before}
        has_more={@has_more_before}
        on.set={set_margin(Margin { ..@margin, before: value })}
      />
      <Stepper
        side="after"
        count={@margin.after}
        has_more={@has_more_after}
        on.set={set_margin(Margin { ..@margin, after: value })}
      />
    </div>
    <Notes card={card}/>
  </div>
}

view Stepper(side: Str, count: u8, has_more: Bool, on.set: u8) {
  <span class="stepper">
    <IconButton
      label="One sentence fewer {side}"
      disabled={count == 0}
      on.click={on.set(count - 1)}
    >
      <Icon name={icons.minus}/>
    </IconButton>
    "{count} {side}"
    <IconButton
      label="One more sentence {side}"
      disabled={not has_more or count == u8.max_value()}
      on.click={on.set(count + 1)}
    >
      <Icon name={icons.plus}/>
    </IconButton>
  </span>
}

// Explains whatever was done to the card without being asked for.
view Notes(card: Card) {
  reasons = card.group.highlights.filter_map(span => reason_to_pull_in(library.source, span))

  if reasons.first() is some(word) {
    <p class="note">
      <Icon name={icons.corner_left_up}/>"The sentence before is pulled in, to explain “{word}”."
    </p>
  }

  repeats = card.title.count_repeats()
    + card.passages.sum(passage => passage.headings.count_repeats() + passage.cloze.count_repeats())

  if repeats > 0 {
    <p class="note">
      <Icon name={icons.eye_off}/>
      "{repeats.with_noun("repeat", "repeats")} of the answer hidden as •••."
    </p>
  }

  if card.front_label().count_repeats() > 0 {
    <p class="note">
      <Icon name={icons.eye_off}/>"The printed front hides the answer in its label as •••."
    </p>
  }
}
