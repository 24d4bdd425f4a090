// The chapter and its cards, side by side, or one above the other on a phone.
import extra/panes { Pane, Panes }
import ./action_bar { ActionBar }
import ./card_list { CardList }
import ./reader { Reader }

const narrow_screen = "(max-width: 760px)"

const side_by_side = [
  Pane { label: "Chapter", least: 360 },
  Pane { label: "Cards", size: 450, least: 340 },
]

const stacked = [
  Pane { label: "Chapter", least: 140 },
  Pane { label: "Cards", size: 270, least: 80 },
]

pub view Workspace() {
  var is_narrow = Window.matches_media(narrow_screen)

  task follow_width {
    loop {
      await Window.wait_for(["resize"])
      @is_narrow = Window.matches_media(narrow_screen)
    }
  }

  <Panes panes={if @is_narrow { stacked } else { side_by_side }} is_stacked={@is_narrow}>
    view pane(index) {
      if index == 0 { <div class="reading"><Reader/><ActionBar/></div> } else { <CardList/> }
    }
  </Panes>
}
