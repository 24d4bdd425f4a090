// The things that can be done with an open chapter, each of which has a tab.
pub table Mode | label: Str {
  highlight    | "Highlight"
  practice     | "Practice"
  print        | "Print"
}

pub var current = Mode.highlight

pub fn switch_to(mode: Mode) { @current = mode }

// The browser's own Print command should print the deck too, whichever tab is showing.
task print_the_deck {
  loop {
    await Window.wait_for(["beforeprint"])
    @current = :print
  }
}
