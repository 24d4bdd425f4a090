import ./chapter { Chapter }
import ./chapter_form { ChapterForm }
import ./library

pub view Welcome() {
  <main class="welcome">
    <div class="pitch">
      <h1>"Highlight a " <mark>"fact"</mark> "." <br/> "Get a study card."</h1>
      <p>
        "Mark the terms, dates and phrases you want to remember. Each becomes a fill-in-the-blank "
        "card, with enough context to answer and no answers left showing."
      </p>
    </div>
    <div class="paper">
      <ChapterForm
        first={Chapter("", "")}
        submit_label="Start highlighting"
        on.save={library.add(value)}
      />
      <small class="muted">"Your chapters are saved in this browser, and never leave it."</small>
    </div>
  </main>
}
