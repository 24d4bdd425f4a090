// Switches between the saved chapters, and edits or deletes the open one.
import icons { Icon }
import router
import widgets/dialog
import widgets/menus
import widgets/toasts
import ./chapter { Chapter }
import ./chapter_form { ChapterForm }
import ./library
import ./revision { revised }

// The chapter as it was when its edit began, for as long as that goes on.
var unedited: Chapter? = none
var draft = Chapter("", "")

live has_changes = @unedited is some(before) and before != @draft

task guard_changes {
  run while @has_changes

  await router.ask_before_leaving("Leave without saving your changes?")
}

// An edit belongs to one chapter, which another tab may delete meanwhile.
task drop_edit {
  run while not library.is_open

  @unedited = none
}

fn begin_edit() {
  @unedited = library.chapter
  @draft = library.chapter
}

action close_edit() {
  skip if running

  question = "Discard your changes?"
  if not @has_changes
      or await dialog.confirm(
        question,
        accept: "Discard",
        decline: "Keep editing",
        is_destructive: true,
      ) {
    @unedited = none
  }
}

// Another tab may have saved meanwhile, so a field that she left alone stays as it now is.
fn save_edit(before: Chapter, edited: Chapter) {
  current = library.chapter
  title = if edited.title == before.title { current.title } else { edited.title }
  text = if edited.text == before.text { current.text } else { edited.text }
  chapter = revised(current, title, text)
  library.save(chapter)
  @unedited = none

  if not ([before.title, title].has(current.title) and [before.text, text].has(current.text)) {
    toasts.show("That replaced an edit from another tab. You can undo it.", kind: :warning)
  }

  lost = current.deck.count_highlights() - chapter.deck.count_highlights()
  if lost > 0 {
    toasts.show(
      "That edit removed {lost.with_noun("highlight", "highlights")}. You can undo it.",
      kind: :warning,
    )
  }
}

action delete_chapter() {
  skip if running

  id = library.open_id
  question = "Delete “{library.chapter.name()}”?"
  detail = "Its cards go too, and this can’t be undone."
  if await dialog.confirm(question, detail: detail, accept: "Delete", is_destructive: true) {
    library.remove(id)
  }
}

pub view ChapterMenu() {
  <menus.Menu id="chapters" class="ghost chapters">
    view label() {
      <span class="narrow-only"><Icon name={icons.book_open}/></span>
      <strong>
        if library.is_open { {library.chapter.name()} } else { "Your chapters" }
      </strong>
      <Icon name={icons.chevron_down}/>
    }
    for (name, id) in library.shelf key id {
      <menus.RadioItem checked={id == library.open_id} on.click={library.open(id)}>
        {name}
      </menus.RadioItem>
    }
    if library.is_open {
      <hr/>
      <menus.MenuItem on.click={library.close()}>
        <Icon name={icons.plus}/>"New chapter"
      </menus.MenuItem>
      <menus.MenuItem on.click={begin_edit()}>
        <Icon name={icons.pencil}/>"Edit title or text"
      </menus.MenuItem>
      <menus.MenuItem on.click={delete_chapter()}>
        <Icon name={icons.trash_2}/>"Delete chapter"
      </menus.MenuItem>
    }
  </menus.Menu>
  if @unedited is some(before) {
    <dialog.AlertDialog class="edit" aria-label="Edit chapter" on.close={close_edit()}>
      <h2>"Edit chapter"</h2>
      <ChapterForm draft={edit @draft} submit_label="Save" on.save={save_edit(before, value)}>
        <button type="button" on.click={@unedited = none}>"Cancel"</button>
      </ChapterForm>
    </dialog.AlertDialog>
  }
}
