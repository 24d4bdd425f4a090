import icons { Icon }
import widgets/tabs
import ./library
import ./modes { Mode }

pub view TopBar() {
  <header>
    <div class="side">
      <span class="logo" class.wide-only={library.is_open}><Icon name={icons.highlighter}/></span>
      <strong>
        if library.is_open { {library.chapter.name()} } else { "Highlights Into Study Cards" }
      </strong>
    </div>
    if library.is_open {
      <tabs.Tabs
        id="modes"
        aria-label="Steps"
        items={Mode.all}
        selected={modes.current}
        on.select={modes.switch_to(value)}
      >
        view label(mode) { {mode.label} }
      </tabs.Tabs>
      <div class="side tools"></div>
    }
  </header>
}
