// Finds which paragraph of an edited text is which of the old one's. A chapter may have "Summary"
// in every section, and a diff alone mixes those up when sections are added, cut or moved.
import ./revision { wording }
import ./source { Source }
import ./span { Span }

// A paragraph's words, and those of the sentences on each side of it.
data Setting { above: List<Text>, own: List<Text>, below: List<Text> }

// A heading belongs with what's below it, so that side counts for more.
table Clue   | has_above: Bool | has_below: Bool {
  both_sides | true            | true
  below      | false           | true
  above      | true            | false
  own_words  | false           | false
}

fn wording_of(source: Source, span: Span?) -> List<Text> {
  span.map(it => wording(source, it)) else []
}

fn settings_of(source: Source) -> Map<Span, Setting> {
  Map.of(source.paragraphs, paragraph => {
    span = paragraph.span
    above = source.sentences.partition_point(sentence => sentence.to <= span.from) - 1
    below = source.sentences.partition_point(sentence => sentence.from < span.to)
    (
      span,
      Setting {
        above: wording_of(source, source.sentences.get(above)),
        own: wording(source, span),
        below: wording_of(source, source.sentences.get(below)),
      },
    )
  })
}

fn grouped_by(clue: Clue, settings: Map<Span, Setting>) -> Map<Setting, List<Span>> {
  var groups = Map<Setting, List<Span>>()
  for span, setting in settings {
    seen = Setting {
      above: if clue.has_above { setting.above } else { [] },
      own: setting.own,
      below: if clue.has_below { setting.below } else { [] },
    }

    groups.get_or_insert(seen, []).push(span)
  }

  groups
}

// Proposes a new place for each paragraph. One that no clue picks out goes with its first word, by
// `places`, which has each word's new place by where it used to start.
pub fn surviving_paragraphs(
  before: Source,
  after: Source,
  places: Map<Size, Span>,
) -> Map<Span, Span> {
  var earlier = settings_of(before), later = settings_of(after), pairs = Map<Span, Span>()
  for clue in Clue.all {
    candidates = grouped_by(clue, later)
    for seen, twins in grouped_by(clue, earlier) {
      if twins is [was] and candidates.get(seen) is some([now]) {
        pairs[was] = now
        _ = earlier.swap_remove(was)
        _ = later.swap_remove(now)
      }
    }
  }

  starts = Map.of(later.keys(), span => (span.from, span))
  for was, _ in earlier {
    if places.get(was.from) is some(word) and starts.get(word.from) is some(now) {
      pairs[was] = now
    }
  }

  pairs
}
