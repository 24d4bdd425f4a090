import icons { Icon }
import router
import ./card { cut_cards }
import ./chapter { Chapter }
import ./chapter_form { ChapterForm }
import ./faces { FilledPassages, Front }
import ./library
import ./sample { demo_chapter, sample_chapter }
import ./source { Source }

// This outlasts the screen, so that a look at another chapter doesn't lose it.
var draft = Chapter("", "")

task guard_draft {
  run while not @draft.text.is_blank()

  await router.ask_before_leaving("Leave without saving your new chapter?")
}

fn start(chapter: Chapter) {
  library.add(chapter)
  @draft = Chapter("", "")
}

pub view Welcome() {
  <main class="welcome">
    <div class="pitch">
      <h1>"Highlight a " <mark>"fact"</mark> "." <br/> "Get a study card."</h1>
      <p>
        "Mark the terms, dates and phrases you want to remember. Each becomes a fill-in-the-blank "
        "card, with enough context to answer and no answers left showing."
      </p>
      <Demo/>
    </div>
    <div class="paper">
      <ChapterForm draft={edit @draft} submit_label="Start highlighting" on.save={start(value)}>
        <button type="button" on.click={library.add(sample_chapter())}>"Try a sample"</button>
      </ChapterForm>
      <small class="muted">"Your chapters are saved in this browser, and never leave it."</small>
    </div>
  </main>
}

view Demo() {
  chapter = demo_chapter()

  for card in cut_cards(Source(chapter.text), [], chapter.title, chapter.deck) key card.group.id {
    <figure aria-label="A passage and its card">
      <blockquote><FilledPassages card={card}/></blockquote>
      <span class="arrow"><Icon name={icons.corner_down_right}/></span>
      <div class="demo-card"><Front card={card}/></div>
    </figure>
  }
}
