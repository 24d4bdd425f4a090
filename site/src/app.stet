import icons { Icon }
import site
import widgets/tooltips
import ./library
import ./welcome { Welcome }
import ./workspace { Workspace }

const config = site.Config { base: "./" }

view Page() {
  <div class="app">
    <header>
      <span class="logo"><Icon name={icons.highlighter}/></span>
      <strong>
        if library.is_open { {library.chapter.name()} } else { "Highlights Into Study Cards" }
      </strong>
    </header>
    if library.is_open { <main><Workspace/></main> } else if not library.is_loading { <Welcome/> }
    <tooltips.Tooltips/>
  </div>
}
