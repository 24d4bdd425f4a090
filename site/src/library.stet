// The chapters that this browser keeps, and the one that's open.
import page
import storage
import ./chapter { Chapter }
import ./deck { Deck }
import ./source { Source }

const last_open_key = "last-open"

live saved = storage.records<Chapter>("chapters")

// This isn't a slot, so that each tab can have its own chapter open.
pub var open_id = Storage.get(:local, last_open_key) else ""

pub live is_loading = @saved.is_loading
pub live is_open = @saved.all.has(@open_id)
pub live chapter = @saved.all.get(@open_id) else Chapter("", "")

// The text is a value of its own, so that a change to the deck doesn't have it read again.
live text = @chapter.text
pub live source = Source(@text)

pub fn open(id: Str) {
  @open_id = id
  _ = Storage.set(:local, last_open_key, id)
}

pub fn add(added: Chapter) {
  id = page.uuid()
  @saved.set(id, added)
  open(id)
}

pub fn change_deck(make_change: fn(edit Deck)) {
  var changed = @chapter
  make_change(edit changed.deck)
  if @is_open and changed != @chapter { @saved.set(@open_id, changed) }
}
