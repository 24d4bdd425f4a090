// The part of the chapter that's practiced and printed.
import icons { Icon }
import widgets/menus
import ./contents { cards_in, contents_of }
import ./desk
import ./library
import ./span { Span }

// A section is known by its heading, since a correction may move its end.
var chosen: Span? = none

// It's none for the whole chapter.
pub live section = library.sections.first_where(
  it => it.heading == @chosen and desk.cards.any(card => it.is_touched_by(card.group.highlights))
)

pub live cards = if @section is some(section) { cards_in(section, desk.cards) } else { desk.cards }

// A section that Undo brings back shouldn't be chosen again.
task forget_missing_section {
  run while @section is none

  choose_whole_chapter()
}

pub fn choose_whole_chapter() { @chosen = none }

pub view SectionChoice() {
  live entries = contents_of(library.sections, desk.cards)

  if @entries.is_empty() { return }
  <div class="choice">
    <menus.Select id="section" aria-label="Section to study" popup_label="Sections">
      view label() {
        <Icon name={icons.list_tree}/>
        <Counted name={@section?.name else "Whole chapter"} count={@cards.size}/>
      }
      <menus.Option selected={@section is none} on.click={choose_whole_chapter()}>
        <Counted name="Whole chapter" count={desk.cards.size}/>
      </menus.Option>
      for entry in @entries key entry.section.heading.from {
        <menus.Option
          selected={entry.section == @section}
          on.click={@chosen = entry.section.heading}
        >
          <Counted name={entry.section.name} count={entry.count} indent={entry.depth + 1}/>
        </menus.Option>
      }
    </menus.Select>
  </div>
}

view Counted(name: Str, count: Int, indent: Int = 0) {
  <span class="name" dir="auto" style.--indent={indent}>{name}</span>
  " "
  <span class="count muted">{count.with_noun("card", "cards")}</span>
}
