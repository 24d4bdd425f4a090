import icons { Icon }
import site
import ./library
import ./reader { Reader }
import ./welcome { Welcome }

const config = site.Config { base: "./" }

view Page() {
  <div class="app">
    <header>
      <span class="logo"><Icon name={icons.highlighter}/></span>
      <strong>
        if library.is_open { {library.chapter.name()} } else { "Highlights Into Study Cards" }
      </strong>
    </header>
    if library.is_open { <Reader/> } else if not library.is_loading { <Welcome/> }
  </div>
}
