// The deck as it will be printed, with the choices about that.
import icons { Icon }
import ./card { Card }
import ./faces { Back, Front }
import ./fitting { type_size }
import ./sheets { Layout, slots_per_page }
import ./study { SectionChoice }

const long_card_points = 10

var layout = Layout.folded

pub view PrintView() {
  live regular = study.cards.filter(card => type_size(card) is not none)
  live long = study.cards.filter(card => type_size(card) is none)
  live regular_pages = @layout.count_pages(@regular.size)

  <div class="print-view">
    <Settings pages={@regular_pages + @long.size * @layout.count_pages(1)} long_cards={@long.size}/>
    <div class="pages">
      for page in 0..@regular_pages {
        <Sheet>
          for at in 0..slots_per_page {
            match @layout.slot(page, at, @regular.size) {
              :front(card) => <Cell card={@regular[card]} is_front={true}/>
              :back(card) => <Cell card={@regular[card]} is_front={false}/>
              :empty => <div class="spare"></div>
            }
          }
        </Sheet>
      }
      for card in @long key card.group.id { <LongCard card={card}/> }
    </div>
  </div>
}

view Settings(pages: Int, long_cards: Int) {
  <aside class="paper stack">
    <hgroup>
      <h2>"Print your deck"</h2>
      <p class="total">
        "{study.cards.size.with_noun("card", "cards")} on {pages.with_noun("page", "pages")}"
      </p>
    </hgroup>
    <SectionChoice/>
    <div class="segmented" role="group" aria-label="Layout">
      for choice in Layout.all {
        <button aria-pressed={@layout == choice} on.click={@layout = choice}>{choice.label}</button>
      }
    </div>
    <p>"{@layout.instructions} It fits A4 or Letter paper."</p>
    if long_cards > 0 {
      <p class="alert">
        "{long_cards.with_noun("long card is", "long cards are")} printed larger, at the end."
      </p>
    }
    <button class="primary" on.click={Window.print()}>
      <Icon name={icons.printer}/>"Print deck"
    </button>
  </aside>
}

// A card that's too long for a slot has a sheet of paper to itself.
view LongCard(card: Card) {
  match @layout {
    :folded => <Sheet>
      <Cell card={card} is_front={true}/><Cell card={card} is_front={false}/>
    </Sheet>
    :two_sided => {
      <Sheet is_one_card={true}><Cell card={card} is_front={true}/></Sheet>
      <Sheet is_one_card={true}><Cell card={card} is_front={false}/></Sheet>
    }
  }
}

view Sheet(children: view(), is_one_card: Bool = false) {
  <div class="page light"><div class="grid" class.one-card={is_one_card}>children()</div></div>
}

view Cell(card: Card, is_front: Bool) {
  <div
    class="cell"
    class.folded={@layout == :folded}
    style.--points={type_size(card) else long_card_points}
  >
    if is_front {
      <Front card={card} has_label={true}/>
    } else {
      <Back card={card} has_label={true}/>
    }
  </div>
}
