import ./helpers { read_marked }
import ./outline { Correction }
import ./span { Span }

// Edits the first marked text into the second, and expects the second one's highlights.
fn carries_over(before: Str, after: Str) {
  (source, highlights) = read_marked(before)
  var chapter = Chapter("", source.text)
  for highlight in highlights { _ = chapter.deck.add(highlight) }

  (edited, expected) = read_marked(after)
  expect revised(chapter, "", edited.text).deck.groups.flat_map(group => group.highlights)
    == expected
}

test "highlights stay on their words through edits around them" {
  carries_over(
    "Page 12 <Paris> rose in <July 1789>.",
    "Née Lutèce, <Paris> rose up in <July\n1789>!",
  )
  carries_over("A cell makes a <cell>.", "One old cell makes a new <cell>.")
  carries_over("It is <dominance.2> So.", "It was dominance.2 So.")
  carries_over("It is <dominance.2> So.", "It is called <dominance.2> So.")
  carries_over("It is <dominance>. So.", "It is <dominance>.2 So.")
  carries_over("In <paris> it rained.", "In <Paris> it rained.")
}

test "a highlight goes if its words change" {
  carries_over("The <Third Estate> met in <1789>.", "The Third and last Estate met in <1789>.")
  carries_over("<Paris> rose.", "Lyon rose.")
}

test "a highlight stays in its own sentence, when one that opens alike is added or cut" {
  carries_over("<Paris> rose.", "Paris starved. <Paris> rose.")
  carries_over("<The cell wall> grows.", "The cell divides. <The cell wall> grows.")
  carries_over("The cell divides. The <cell> grows.", "The <cell> grows.")
  carries_over("The <cell> divides. The cell grows.", "The cell grows.")
}

test "it stays through an edit that joins or splits its sentence" {
  (split, joined) = (
    "Rome slept. <Paris> rose. It <won> in July. So.",
    "Rome slept. <Paris> rose and <won> in July. So.",
  )
  carries_over(split, joined)
  carries_over(joined, split)
}

test "unless that leaves too little of the shorter sentence" {
  carries_over("Rome slept. <Paris> rose. It <won>. So.", "Rome slept. <Paris> rose and won. So.")
  carries_over("Rome slept. <Paris> rose and <won>. So.", "Rome slept. <Paris> rose. It won. So.")
}

test "it doesn't jump from a sentence that's cut to one that's added further on" {
  carries_over(
    "The <cell> divides. Rome slept. Paris rose.",
    "Rome slept. Paris rose. A cell died.",
  )
}

type Fate = kept | cut | added
type Fates = List<(Fate, u8)> where it.size <= 12

// The sentences differ only in their numbers, so each highlight has the same words all around it.
test "the highlights of untouched sentences stay put, whatever is added and cut" (fates: Fates) {
  patterns: List<Text> = [
    "The <cell> had # walls. ",
    "<The cell had #> walls.\n\n",
    "The cell had # <walls>. ",
  ]
  var before = "", after = ""
  for number, (fate, pick) in fates {
    marked = patterns[pick % patterns.size].replace("#", "{number}")
    plain = marked.replace("<", "").replace(">", "")
    match fate {
      :kept => {
        before.add(marked)
        after.add(marked)
      }
      :cut => before.add(plain)
      :added => after.add(plain)
    }
  }

  carries_over(before, after)
}

test "it goes if the words inside it change, even to others with the same letters" {
  carries_over("He is <a notable man>.", "He is a not able man.")
  carries_over("It froze <at -40 C>.", "It froze at 40 C.")
  carries_over("It takes <about 1–2 days>.", "It takes about 12 days.")
}

test "a linked card keeps its hint and its other highlight, when one of them goes" {
  var chapter = Chapter("", "Paris rose in 1789.")
  id = chapter.deck.add(Span { from: 0, to: 5 })
  other = chapter.deck.add(Span { from: 14, to: 18 })
  chapter.deck.link(id, other)
  chapter.deck.set_hint(id, "a year")
  groups = revised(chapter, "", "Lyon rose in 1789.").deck.groups
  expect groups.map(group => (group.id, group.hint)) == [(id, "a year")]
  expect groups[0].highlights == [Span { from: 13, to: 17 }]
}

test "a highlight goes with a sentence that's moved" {
  carries_over("<Paris> rose. Rome slept. Lyon wove.", "Rome slept. Lyon wove. <Paris> rose.")
  carries_over(
    "The <cell> divides. Rome slept. Lyon wove.",
    "A cell died. Rome slept. Lyon wove. The <cell> divides.",
  )
}

type Ranks = List<u8> where it.size <= 12

test "every highlight keeps its own sentence, in whatever order they're put" (ranks: Ranks) {
  sentences = List.filled_by(ranks.size, number => (number, "The <cell> had {number} walls. "))
  moved = sentences.sorted_by(sentence => ranks[sentence.0])
  (before, highlights) = read_marked(sentences.map(sentence => sentence.1).join(""))
  (after, places) = read_marked(moved.map(sentence => sentence.1).join("A cell died. "))
  var chapter = Chapter("", before.text)
  for highlight in highlights { _ = chapter.deck.add(highlight) }

  cards = revised(chapter, "", after.text).deck.groups.sorted_by(group => group.highlights[0].from)
  expect cards.map(group => group.id) == moved.map(sentence => Int(sentence.0))
  expect cards.map(group => group.highlights[0]) == places
}

test "a highlight goes if its sentence is rewritten, but not if it's corrected or shortened" {
  carries_over(
    "Plants are green. The <cell> has a rigid wall.",
    "Prisons were crowded. Each cell held ten men.",
  )
  carries_over("The <cell> has a rigd wall.", "The <cell> has a rigid wall.")
  carries_over(
    "The <cell> has a wall, which is made of long fibers of cellulose.",
    "The <cell> has a wall.",
  )
}

fn numbered(word: Str, count: Size) -> Text { List.filled_by(count, n => " {word}{n}").join("") }

test "it stays just when most of the shorter sentence's other words are in both" {
  for shared in 0..4 {
    for cut in 0..4 {
      for added in 0..4 {
        word = if min(cut, added) < max(shared, 1) { "<Cell>" } else { "Cell" }
        carries_over(
          "Rome slept. <Cell>{numbered("kept", shared)}{numbered("cut", cut)}. Lyon wove.",
          "Rome slept. {word}{numbered("new", added)}{numbered("KEPT", shared)}. Lyon wove.",
        )
      }
    }
  }
}

test "on a tie, it's the old sentence whose words are counted" {
  carries_over("<Cells> grow, grow, die.", "<Cells> grow and split.")
  carries_over("<Cells> grow and split.", "Cells grow, grow, die.")
}

test "punctuation, markers and footnote numbers don't make two sentences alike" {
  carries_over("<Cells> (“grow”).", "Cells (“flood”).")
  carries_over("1. <Cells> grow.2\n2. So", "1. Cells flood.2\n2. So")
}

test "a highlight over two sentences is judged by both" {
  carries_over("Rome <slept. Paris> rose in July.", "Lyon <slept. Paris> rose in July.")
  carries_over("Rome <slept. Paris> rose in July.", "Rome slept. Paris stole fair Helen.")
}

test "a highlighted page number stays through an edit" {
  carries_over("Rome slept.\n\n<214>\n\nIt fell.", "Lyon wove silk.\n\n<214>\n\nIt fell.")
}

// Edits the first text into the second. A bar divides paragraphs, and the corrected ones are
// marked.
fn stays_corrected(before: Str, after: Str) {
  (source, paragraphs) = read_marked(before.replace("|", "\n\n"))
  var chapter = Chapter("", source.text)
  for paragraph in paragraphs { chapter.correct(Correction { paragraph, level: 2 }) }

  (edited, expected) = read_marked(after.replace("|", "\n\n"))
  expect revised(chapter, "", edited.text).corrections.sorted_by(it => it.paragraph.from)
    == expected.map(paragraph => Correction { paragraph, level: 2 })
}

test "a correction stays with a paragraph that has the same words, even if it's moved" {
  stays_corrected("<Why now?>|Rome fell.", "Read this.|<WHY\nnow?>|Paris rose.")
  stays_corrected("<Why?>|Rome fell.|Paris rose.", "Rome fell.|Paris rose.|<Why?>")
  stays_corrected("<Why?>|Rome fell.", "So. Why? Ask.|Lyon wove.|<Why?>|Paris rose.")
}

test "it goes if its paragraph is reworded, lengthened, joined, split or cut" {
  for after in ["Why? Ask them.", "Why? Ask. Now.", "Why? Ask. Rome fell.", "Why?|Ask.", "So."] {
    stays_corrected("<Why? Ask.>|Rome fell.", "{after}|Rome fell.")
  }
}

test "it never passes to another paragraph with the same words" {
  before = "So.|<Aims>|Rome fell.|Aims|Paris rose."
  stays_corrected(before, "So.|Aims|Paris rose.")
  stays_corrected(before, "So.|Goals|Rome fell.|Aims|Paris rose.")
  stays_corrected(before, "So.|Aims|Lyon wove.|<Aims>|Rome fell.|Aims|Paris rose.")
  stays_corrected(before, "So.|Aims|Paris rose.|<Aims>|Rome fell.")
  stays_corrected("So.|Aims|Rome fell.|<Aims>|Paris rose.", "So.|<Aims>|Paris rose.")
}

test "it stays among like paragraphs whose neighbors are alike too, or have all changed" {
  stays_corrected(
    "Aims|So.|Aims|So.|<Aims>|So.|Aims|So.",
    "Hi.|Aims|So.|Aims|So.|<Aims>|So.|Aims|So.",
  )
  stays_corrected("Ann.|Aims|Bo.|<Aims>|Cy.", "Di.|Aims|Ed.|<Aims>|Flo.")
}

type Shuffle = List<(Fate, u8, Bool)> where it.size <= 10

test "each correction keeps its own paragraph, however sections are added, cut and moved" (
  sections: Shuffle,
) {
  var before = "", after = List<(u8, Text)>()
  for number, (fate, rank, is_corrected) in sections {
    heading = if is_corrected and fate == :kept { "<Products>" } else { "Products" }
    section = "{heading}|Step {number} yields ATP.|"
    if fate != :added { before.add(section) }
    if fate != :cut { after.push((rank, section)) }
  }

  stays_corrected(before, after.sorted_by(it => it.0).map(it => it.1).join(""))
}

const plant = "Plant cells\n- Nucleus\n- <Ribosomes>\n- Mitochondria\n- Cell wall\n\n"
const animal = "Animal cells\n- Nucleus\n- Ribosomes\n- Mitochondria\n- Centrioles\n\n"
const marked_yield = "It yields two <ATP>. It also makes NADH. Some heat is lost.\n\n"
const plain_yield = "It yields two ATP. It also makes NADH. Some heat is lost.\n\n"

test "a highlight stays under its heading, when it's swapped with a section that has a copy" {
  carries_over("{plant}{animal}", "{animal}{plant}")
  carries_over(
    "Glycolysis\n\n{marked_yield}Krebs cycle\n\n{plain_yield}",
    "Krebs cycle\n\n{plain_yield}Glycolysis\n\n{marked_yield}",
  )
}

test "it's kept if that heading is renamed, and dropped if its section is cut" {
  krebs = "Krebs cycle\n\n{plain_yield}"
  carries_over("Glycolysis\n\n{marked_yield}{krebs}", "Splitting sugar\n\n{marked_yield}{krebs}")
  carries_over("Glycolysis\n\n{marked_yield}{krebs}", krebs)
}

test "it's dropped if it would go to another section's copy, even one that's changed or added" {
  before = "Rome\n\nMen ate <salt> daily.\n\nGaul\n\nMen ate salt daily."
  carries_over(before, "Gaul\n\nMen ate salt weekly.")
  carries_over(before, "Rome\n\nGaul\n\nMen ate salt daily. Men ate salt daily.")
  carries_over("Rome\n1. <Salt>\n2. Oil\n\nGaul\n1. Ale\n2. Salt", "Gaul\n1. Salt\n2. Ale")
}

test "it stays if its sentence is copied to a new section, and follows if that's moved to one" {
  carries_over("Rome\n\nMen ate <salt>.", "Gaul\n\nMen ate salt.\n\nRome\n\nMen ate <salt>.")
  carries_over(
    "Rome\n\nMen ate <salt>. So.\n\nGaul\n\nMen ate salt.",
    "Rome\n\nSo.\n\nGaul\n\nMen ate salt.\n\nTroy\n\nMen ate <salt>.",
  )
}

test "of two copies under the same headings, the one that's cut or moved takes its highlight" {
  before = "Rome\n\nMen ate salt. So. Men ate <salt>.\n\nGaul\n\nIt fell."
  carries_over(before, "Rome\n\nMen ate salt. So.\n\nGaul\n\nIt fell.")
  carries_over(before, "Rome\n\nMen ate salt. So.\n\nGaul\n\nIt fell. Men ate <salt>.")
}

test "a heading that she has corrected tells copies apart too" {
  (rome, gaul) =
    ("Why Rome?\n\nMen ate salt. So. Ok.\n\n", "Why Gaul?\n\nMen ate salt. So. Ok.\n\n")
  var chapter = Chapter("", "{rome}{gaul}")
  for from in [0, rome.size] {
    chapter.correct(Correction { paragraph: Span { from, to: from + 9 }, level: 1 })
  }

  _ = chapter.deck.add(Span { from: 19, to: 23 })
  expect revised(chapter, "", "{gaul}{rome}").deck.groups.map(group => group.highlights[0].from)
    == [gaul.size + 19]
  expect revised(chapter, "", gaul).deck.groups.is_empty()
}

type Change = cut | added | renamed
data Land { is_changed: Bool, is_marked: Bool, rank: u8, padding: u8 }
type Lands = List<Land> where it.size <= 6

// Every section has the same sentences, so only its headings say which it is. The edit may also
// number them afresh, and change the heading that they're all under.
test "a card is never handed to another section, however they're moved, cut, added or renamed" (
  lands: Lands,
  change: Change,
  has_numbers: Bool,
  has_inner_headings: Bool,
  is_retitled: Bool,
) {
  names = ["Rome", "Gaul", "Troy", "Ur", "Kush", "Tyre"]
  var earlier = List<Text>(), later = List<(u8, Text)>()
  for at, land in lands {
    plain = (if has_inner_headings { "Products\n\n" } else { "" })
      + "It yields ATP. Heat is lost.\n\n"
      + "So it goes.\n\n".repeat(land.padding % 3)
    body = if land.is_marked { plain.replace("ATP", "<ATP>") } else { plain }
    if not (land.is_changed and change == :added) { earlier.push("{names[at]}\n\n{body}") }
    match (land.is_changed, change) {
      (true, :cut) => continue
      (true, :added) => later.push((land.rank, "{names[at]}\n\n{plain}"))
      // If two were renamed, nothing would say which is which.
      (true, :renamed) if at == 0 => later.push((land.rank, "Nubia\n\n{body}"))
      else => later.push((land.rank, "{names[at]}\n\n{body}"))
    }
  }

  title = if is_retitled { "Realms" } else { "Lands" }
  (before, highlights) = read_marked(chapter_of("Lands", earlier, has_numbers))
  (after, places) =
    read_marked(chapter_of(title, later.sorted_by(it => it.0).map(it => it.1), has_numbers))
  var chapter = Chapter("", before.text)
  for highlight in highlights { _ = chapter.deck.add(highlight) }

  cards = revised(chapter, "", after.text).deck.groups.sorted_by(group => group.highlights[0].from)
  expect cards.map(card => card.highlights[0]) == places
  for card in cards {
    expect land_at(after.text.replace("Nubia", "Rome "), card.highlights[0])
      == land_at(before.text, highlights[card.id])
  }
}

fn chapter_of(title: Str, sections: [Text], has_numbers: Bool) -> Text {
  var text = "# {title}\n\n"
  for at, section in sections {
    text.add(if has_numbers { "7.1.{at + 1} {section}" } else { "## {section}" })
  }

  text
}

// The name in the nearest section's heading.
fn land_at(text: Str, span: Span) -> Text? {
  lines = text[..span.from].lines()
  heading = try lines.last_where(line => line.starts_with("##") or line.starts_with("7."))
  heading.trim().cut_last(' ').1
}
