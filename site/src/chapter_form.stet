import icons { Icon }
import unicode
import uploads
import widgets/dialog
import ./chapter { Chapter }

// Edits a draft's title and text. `children` are more buttons for its footer.
pub view ChapterForm(edit draft: Chapter, submit_label: Str, children: view(), on.save: Chapter) {
  var problem = ""

  fn save() {
    if unicode.trim(@draft.text).is_empty() {
      @problem = "Paste some text first."
    } else {
      on.save(Chapter(@draft.title, @draft.text))
    }
  }

  action open_file(files: List<File>) {
    restart if running

    file = files.first() else return
    contents = await Files.read_text(file) else {
      @problem = "That isn’t a plain text file. Open it, copy its text and paste that here."
      return
    }

    @problem = ""
    question = "Replace the text with this file?"
    if @draft.text.is_blank()
        or await dialog.confirm(question, accept: "Replace", decline: "Keep editing") {
      @draft.text = contents.replace("\r\n", "\n")
    }
  }

  <form on.submit={save()}>
    <label>
      "Title (optional)" <input placeholder="Biology, chapter 4" value={edit @draft.title}/>
    </label>
    <label>
      "Chapter text"
      <textarea
        placeholder="Paste a chapter, an article or your lecture notes…"
        value={edit @draft.text}
        on.input={@problem = ""}
      ></textarea>
    </label>
    if @problem != "" { <p class="alert warning" role="alert">{@problem}</p> }
    <footer>
      <button class="primary">{submit_label}</button>
      children()
      <uploads.FileButton
        class="ghost end"
        accept=".txt,.md,text/plain"
        multiple={false}
        on.files={open_file(value)}
      >
        <Icon name={icons.file_text}/>"Open a text file"
      </uploads.FileButton>
    </footer>
  </form>
}
