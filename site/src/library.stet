// The chapters that this browser keeps, and the one that's open.
import page
import storage
import extra/undo { History }
import ./chapter { Chapter }
import ./deck { Deck }
import ./outline { Correction, Level }
import ./paragraphs { Paragraph }
import ./source { Source }

const last_open_key = "last-open"

var history = History<Chapter>.new(max_steps: 200)

// The card whose hint was the last thing to change, so that typing a hint is one step to undo.
var typing_in: Int? = none

// The history goes when another tab saves, or else Undo would erase that tab's work.
live saved = storage.records<Chapter>("chapters", on.outside_change: forget_history())

// This isn't a slot, so that each tab can have its own chapter open.
pub var open_id = Storage.get(:local, last_open_key) else ""

pub live is_loading = @saved.is_loading
pub live is_open = @saved.all.has(@open_id)
pub live chapter = @saved.all.get(@open_id) else Chapter("", "")

// Each chapter's name and id.
pub live shelf = @saved.all.map((id, it) => (it.name(), id)).sorted()

// The text is a value of its own, so that a change to the deck doesn't have it read again.
pub live text = @chapter.text
pub live source = Source(@text)

// So are the corrections, so that it doesn't have the sections found again.
live corrections = @chapter.corrections
pub live sections = outline.sections_of(@source, @corrections)

pub live can_undo = @history.can_undo()
pub live can_redo = @history.can_redo()

fn forget_history() {
  @history.clear()
  @typing_in = none
}

pub fn open(id: Str) {
  forget_history()
  @open_id = id
  _ = Storage.set(:local, last_open_key, id)
}

pub fn close() { open("") }

pub fn remove(id: Str) { @saved.remove(id) }

pub fn add(added: Chapter) {
  id = page.uuid()
  @saved.set(id, added)
  open(id)
}

pub fn save(changed: Chapter, hinted_card: Int? = none) {
  if not @is_open or changed == @chapter { return }
  if hinted_card is none or hinted_card != @typing_in { @history.record(@chapter) }
  @typing_in = hinted_card
  @saved.set(@open_id, changed)
}

pub fn change_deck(make_change: fn(edit Deck)) {
  var changed = copy @chapter
  make_change(edit changed.deck)
  save(changed)
}

pub fn set_hint(id: Int, hint: Str) {
  var changed = copy @chapter
  changed.deck.set_hint(id, hint)
  save(changed, hinted_card: id)
}

pub fn level_of(paragraph: Paragraph) -> Level? {
  outline.level_of(@source, @corrections, paragraph)
}

pub fn set_level(paragraph: Paragraph, level: Level?) {
  var changed = copy @chapter
  changed.correct(Correction { paragraph: paragraph.span, level })
  save(changed)
}

pub fn undo() {
  var restored = copy @chapter
  if @history.undo(edit restored) { restore(restored) }
}

pub fn redo() {
  var restored = copy @chapter
  if @history.redo(edit restored) { restore(restored) }
}

fn restore(restored: Chapter) {
  @typing_in = none
  @saved.set(@open_id, restored)
}
