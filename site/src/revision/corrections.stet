// Carries a chapter's corrections over to an edited text. A chapter may have "Summary" in every
// section, and a diff alone mixes those up when sections are added, cut or moved. The headings
// can't help, since they depend on the corrections, so a paragraph is known by the sentences beside
// it.
import ../outline { Correction }
import ../source { Source }
import ../span { Span }
import ./comparison { Comparison, keys_of, words_at }

// Each correction is one of the old ones, and is on the same words.
pub spec fn corrects_the_same_words(
  corrections: [Correction],
  after: Source,
  old_corrections: [Correction],
  before: Source,
) -> Bool {
  every now in corrections {
    any was in old_corrections {
      now.level == was.level and words_at(after, now.paragraph) == words_at(before, was.paragraph)
    }
  }
}

pub fn corrections_carried_over(
  corrections: [Correction],
  before: Source,
  after: Source,
) -> List<Correction> {
  claim corrects_the_same_words(result, after, corrections, before)

  if corrections.is_empty() { return [] }

  paragraphs = surviving_paragraphs(before, after)
  corrections.filter_map(was => {
    paragraph = try paragraphs.get(was.paragraph)
    if keys_of(after.tokens_in(paragraph)) != keys_of(before.tokens_in(was.paragraph)) {
      return none
    }

    Correction { paragraph, level: was.level }
  })
}

// A paragraph's words, and those of the sentences on each side of it.
data Setting { above: List<Text>, own: List<Text>, below: List<Text> }

// Which of a paragraph's neighbors are compared, in the order that they're tried. A heading belongs
// with what's below it, so that side counts for more.
table Neighbors | has_above: Bool | has_below: Bool {
  both_sides    | true            | true
  below         | false           | true
  above         | true            | false
  neither       | false           | false
}

// There are none before the first sentence or after the last.
fn keys_of_sentence(source: Source, at: Int) -> List<Text> {
  source.sentences.get(at).map(sentence => keys_of(source.tokens_in(sentence))) else []
}

fn settings_of(source: Source) -> Map<Span, Setting> {
  Map.of(source.paragraphs, paragraph => {
    span = paragraph.span
    above = source.sentences.partition_point(sentence => sentence.to <= span.from) - 1
    below = source.sentences.partition_point(sentence => sentence.from < span.to)
    (
      span,
      Setting {
        above: keys_of_sentence(source, above),
        own: keys_of(source.tokens_in(span)),
        below: keys_of_sentence(source, below),
      },
    )
  })
}

fn grouped_by(neighbors: Neighbors, settings: Map<Span, Setting>) -> Map<Setting, List<Span>> {
  var groups = Map<Setting, List<Span>>()
  for span, setting in settings {
    seen = Setting {
      above: if neighbors.has_above { setting.above } else { [] },
      own: setting.own,
      below: if neighbors.has_below { setting.below } else { [] },
    }

    groups.get_or_insert(seen, []).push(span)
  }

  groups
}

// Proposes a new place for each paragraph. One that no neighbors pick out goes with its first word.
fn surviving_paragraphs(before: Source, after: Source) -> Map<Span, Span> {
  var earlier = settings_of(before), later = settings_of(after), pairs = Map<Span, Span>()
  for neighbors in Neighbors.all {
    candidates = grouped_by(neighbors, later)
    for seen, alike in grouped_by(neighbors, earlier) {
      if alike is [was] and candidates.get(seen) is some([now]) {
        pairs[was] = now
        _ = earlier.swap_remove(was)
        _ = later.swap_remove(now)
      }
    }
  }

  places = Comparison(before, after).places()
  starts = Map.of(later.keys(), span => (span.from, span))
  for was, _ in earlier {
    if places.get(was.from) is some(word) and starts.get(word.from) is some(now) {
      pairs[was] = now
    }
  }

  pairs
}
