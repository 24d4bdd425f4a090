import icons { Icon }
import site
import widgets/dialog
import widgets/tabs
import widgets/toasts
import widgets/tooltips
import ./caret
import ./commands
import ./desk
import ./heading_menu
import ./library
import ./modes
import ./practice { Practice }
import ./print_view { PrintView }
import ./study
import ./top_bar { TopBar }
import ./welcome { Welcome }
import ./workspace { Workspace }

const config = site.Config { base: "./" }

// The selection, the caret and the chosen section point into one text, and mean nothing in another.
task start_afresh {
  restart on library.open_id, library.text

  desk.deselect()
  caret.place(none)
  heading_menu.close()
  study.choose_whole_chapter()
  modes.switch_to(:highlight)
}

view Page() {
  <div class="app" on.keydown={commands.press(event)}>
    <TopBar/>
    if library.is_open {
      <OpenChapter key={library.open_id}/>
    } else if not library.is_loading {
      <Welcome/>
    }
    <commands.Help/>
    <dialog.ConfirmDialog/>
    <toasts.ToastList/>
    <tooltips.Tooltips/>
  </div>
}

view OpenChapter() {
  <main>
    <tabs.Panel id="modes">
      // This is hidden and not removed, so that the student keeps her place in the chapter.
      <div class="workspace" hidden={modes.current != :highlight}><Workspace/></div>
      match modes.current {
        :highlight => {}
        _ if desk.cards.is_empty() => <NoCards/>
        :practice => <Practice/>
        :print => <PrintView/>
      }
    </tabs.Panel>
  </main>
}

view NoCards() {
  <div class="empty">
    <Icon name={icons.highlighter}/>
    <h2>"No cards yet"</h2>
    <button class="primary" on.click={modes.switch_to(:highlight)}>"Highlight something"</button>
  </div>
}
