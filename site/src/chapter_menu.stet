// Switches between the saved chapters, and edits or deletes the open one.
import icons { Icon }
import widgets/dialog
import widgets/menus
import widgets/toasts
import ./chapter { Chapter }
import ./chapter_form { ChapterForm }
import ./library
import ./revision { revised }

var is_editing = false

// An edit belongs to one chapter, which another tab may delete meanwhile.
task drop_edit {
  run while not library.is_open

  @is_editing = false
}

fn save_edit(edited: Chapter) {
  chapter = revised(library.chapter, edited.title, edited.text)
  lost = library.chapter.deck.count_highlights() - chapter.deck.count_highlights()
  library.save(chapter)
  @is_editing = false
  if lost > 0 {
    toasts.show(
      "That edit removed {lost.with_noun("highlight", "highlights")}. You can undo it.",
      kind: :warning,
    )
  }
}

action delete_chapter() {
  skip if running

  id = library.open_id
  question = "Delete “{library.chapter.name()}”?"
  detail = "Its cards go too, and this can’t be undone."
  if await dialog.confirm(question, detail: detail, accept: "Delete", is_destructive: true) {
    library.remove(id)
  }
}

pub view ChapterMenu() {
  <menus.Menu id="chapters" class="ghost chapters">
    view label() {
      <span class="narrow-only"><Icon name={icons.book_open}/></span>
      <strong>
        if library.is_open { {library.chapter.name()} } else { "Your chapters" }
      </strong>
      <Icon name={icons.chevron_down}/>
    }
    for (name, id) in library.shelf key id {
      <menus.RadioItem checked={id == library.open_id} on.click={library.open(id)}>
        {name}
      </menus.RadioItem>
    }
    if library.is_open {
      <hr/>
      <menus.MenuItem on.click={library.close()}>
        <Icon name={icons.plus}/>"New chapter"
      </menus.MenuItem>
      <menus.MenuItem on.click={@is_editing = true}>
        <Icon name={icons.pencil}/>"Edit title or text"
      </menus.MenuItem>
      <menus.MenuItem on.click={delete_chapter()}>
        <Icon name={icons.trash_2}/>"Delete chapter"
      </menus.MenuItem>
    }
  </menus.Menu>
  if @is_editing {
    <dialog.AlertDialog class="edit" aria-label="Edit chapter" on.close={@is_editing = false}>
      <h2>"Edit chapter"</h2>
      <ChapterForm first={library.chapter} submit_label="Save" on.save={save_edit(value)}>
        <button type="button" on.click={@is_editing = false}>"Cancel"</button>
      </ChapterForm>
    </dialog.AlertDialog>
  }
}
