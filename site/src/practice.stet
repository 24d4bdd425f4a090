// Quizzes the student on the deck, a card at a time.
import icons { Icon }
import random
import ./card { Card }
import ./faces { Back, Front }
import ./round { Round }
import ./study { SectionChoice }

fn shuffled_round(count: Size) -> Round {
  var order = List.filled_by(count, i => i)
  var generator = random.new(Random.below(1 << 30))
  generator.shuffle(edit order)
  Round(order)
}

pub view Practice() {
  <div class="practice">
    <SectionChoice/>
    <Quiz key={study.section?.heading.from else -1}/>
  </div>
}

view Quiz() {
  // This is a copy, so that a change in another tab can't disturb the round.
  var cards = study.cards
  var round = shuffled_round(study.cards.size)

  <div class="progress">
    <progress aria-label="Cards known" max={@cards.size} value={@round.known.size}></progress>
    <span role="status">"{@round.known.size} of {@cards.size} known"</span>
  </div>
  if @round.waiting.first() is some(at) {
    <Question card={@cards[at]} on.grade={@round.grade(value)}/>
  } else {
    <div class="paper finished">
      <span class="cheer"><Icon name={icons.party_popper}/></span>
      <h2>"That’s the whole {if study.section is none { "deck" } else { "section" }}"</h2>
      <p>"You knew {@cards.size - @round.missed.size} of {@cards.size} on the first try."</p>
      <button class="primary" autofocus on.click={@round = shuffled_round(@cards.size)}>
        "Shuffle and go again"
      </button>
    </div>
  }
}

view Question(card: Card, on.grade: Bool) {
  var is_turned = false

  // The first question leaves the focus on the tabs, so that the arrow keys can go on past it.
  var has_begun = false

  fn grade(knew_it: Bool) {
    @is_turned = false
    @has_begun = true
    on.grade(knew_it)
  }

  if @is_turned {
    <div class="paper question"><Back card={card}/></div>
    <div class="buttons">
      <button on.click={grade(false)}><Icon name={icons.rotate_ccw}/>"Ask me again"</button>
      <button class="primary" autofocus on.click={grade(true)}>
        <Icon name={icons.check}/>"I knew it"
      </button>
    </div>
  } else {
    <div class="paper question"><Front card={card}/></div>
    <div class="buttons">
      <button class="primary" autofocus={@has_begun} on.click={@is_turned = true}>
        "Show answer"
      </button>
    </div>
  }
}
