import icons { Icon }
import widgets/tabs
import ./chapter_menu { ChapterMenu }
import ./commands
import ./icon_button { IconButton }
import ./library
import ./modes { Mode }

pub view TopBar() {
  <header>
    <div class="side">
      <span class="logo" class.wide-only={library.is_open}><Icon name={icons.highlighter}/></span>
      if library.is_open { <ChapterMenu/> } else { <strong>"Highlights Into Study Cards"</strong> }
    </div>
    if library.is_open {
      <tabs.Tabs
        id="modes"
        aria-label="Steps"
        items={Mode.all}
        selected={modes.current}
        on.select={modes.switch_to(value)}
      >
        view label(mode) { {mode.label} }
      </tabs.Tabs>
      <Tools/>
    } else if library.shelf.size > 0 {
      <ChapterMenu/>
    }
  </header>
}

view Tools() {
  <div class="side tools">
    if modes.current == :highlight {
      <IconButton label="Undo" disabled={not library.can_undo} on.click={commands.run(:undo)}>
        <Icon name={icons.undo_2}/>
      </IconButton>
      <IconButton label="Redo" disabled={not library.can_redo} on.click={commands.run(:redo)}>
        <Icon name={icons.redo_2}/>
      </IconButton>
      <span class="wide-only">
        <IconButton label="Keyboard shortcuts" on.click={commands.run(:help)}>
          <Icon name={icons.keyboard}/>
        </IconButton>
      </span>
    }
  </div>
}
