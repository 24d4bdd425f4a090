// Says which sentences a card must have, and which it may. The limits are written out again here,
// so that a slip in one of the code's constants breaks a proof.
part of context

spec fn refers_back(word: Token) -> Bool {
  is_one_of(word, pronouns)
    or is_one_of(word, pointers)
    or is_one_of(word, connectives)
    or word.key == "latter"
}

spec fn leans(source: Source, at: Int) -> Bool {
  opaque

  0 <= at < source.sentences.size and leaning_word(source, source.sentences[at]) is not none
}

// The sentence `at` is up to three before `own`, and each one after it leans on the one before.
spec fn is_pulled_in(source: Source, own: Int, at: Int) -> Bool {
  opaque

  max(0, own - 3) <= at <= own and every later in at + 1..=own { leans(source, later) }
}

// Every word of the highlight's sentences is blanked, or it's on a page number and has none.
spec fn is_blanked_whole(source: Source, highlight: Span, linked: [Span]) -> Bool {
  opaque

  every sentence in source.sentences {
    not sentence.overlaps(highlight) or is_all_blank(source, sentence, linked)
  }
}

// The sentence `at` is one of the highlight's own, or is pulled in by the first of those, or is
// next to them when they're blanked whole. Or else it's one of the extra ones that were asked for.
spec fn is_context(
  source: Source,
  highlight: Span,
  linked: [Span],
  margin: Margin,
  at: Int,
) -> Bool {
  opaque

  (own, last) = (first_sentence(source, highlight), last_sentence(source, highlight))
  neighbors = if is_blanked_whole(source, highlight, linked) { 1 } else { 0 }
  at - margin.after <= last + neighbors
    and (at + margin.before >= own - neighbors
      or (own <= last and is_pulled_in(source, own, at + margin.before)))
}

// Each highlight is in a passage that has all of its context.
pub spec fn has_context(
  source: Source,
  highlights: [Span],
  margin: Margin,
  passages: [Span],
) -> Bool {
  every highlight in highlights {
    any passage in passages {
      passage.covers(highlight) and every at, sentence in source.sentences {
        passage.covers(sentence) or not is_context(source, highlight, highlights, margin, at)
      }
    }
  }
}

// The brief's own two words. They're written out, so that a slip in `pronouns` can't lose them.
spec fn opens_with_it_or_they(source: Source, sentence: Span) -> Bool {
  opaque

  source.wording_of(sentence).first_where(is_word_or_comma) is some(first)
    and first.key is "it" | "they"
}

// A call that panics makes no card, so like any claim, this supposes that the sentence can be read.
spec fn needs_explaining(source: Source, sentence: Span) -> Bool {
  opaque

  leaning_word(source, sentence) returns _ and opens_with_it_or_they(source, sentence)
}

// The rule as the brief has it: a highlighted sentence that opens with "it" or "they" is in the
// same passage as the one before.
pub spec fn explains_it_and_they(source: Source, highlights: [Span], passages: [Span]) -> Bool {
  every highlight in highlights {
    every at, sentence in source.sentences {
      if at > 0 and highlight.overlaps(sentence) and needs_explaining(source, sentence) {
        any passage in passages {
          passage.covers(source.sentences[at - 1]) and passage.covers(sentence)
        }
      }
    }
  }
}

// Each list that has a highlight in it has its lead-in in one of the passages.
pub spec fn has_lead_ins(source: Source, highlights: [Span], passages: [Span]) -> Bool {
  every list in source.lists {
    if highlights.any(it => it.overlaps(list.span())) and source.lead_in(list) is some(at) {
      any passage in passages { passage.covers(source.sentences[at]) }
    }
  }
}

// Each item that has a highlight in it has the last sentence of each of its parents there too.
pub spec fn has_parents(source: Source, highlights: [Span], passages: [Span]) -> Bool {
  every list in source.lists {
    every item in list.items {
      not highlights.any(it => it.overlaps(item.span)) or every parent in item.parents {
        if source.sentences.get(last_sentence(source, parent)) is some(sentence) {
          any passage in passages { passage.covers(sentence) }
        }
      }
    }
  }
}

// The sentence `at` is the list's lead-in, or else is the last of a parent of one of the
// highlight's items.
spec fn is_introducer_in_list(source: Source, list: ItemList, highlight: Span, at: Int) -> Bool {
  opaque

  source.lead_in(list) == at or any item in list.items {
    highlight.overlaps(item.span)
      and item.parents.any(parent => last_sentence(source, parent) == at)
  }
}

spec fn is_introducer(source: Source, highlight: Span, at: Int) -> Bool {
  opaque

  any list in source.lists {
    highlight.overlaps(list.span()) and is_introducer_in_list(source, list, highlight, at)
  }
}

// The sentence `at` is the introducer, or is pulled in by that, or is up to `extra` before.
spec fn comes_with(source: Source, introducer: Int, extra: Int, at: Int) -> Bool {
  opaque

  at <= introducer and is_pulled_in(source, introducer, min(at + extra, introducer))
}

// The sentence `at` is in one of the highlight's introductions, or is up to `extra` before.
spec fn is_in_introduction(source: Source, highlight: Span, extra: Int, at: Int) -> Bool {
  any introducer in 0..source.sentences.size {
    is_introducer(source, highlight, introducer) and comes_with(source, introducer, extra, at)
  }
}

// Each introducer comes with the sentences that it pulls in.
pub spec fn explains_introducers(source: Source, highlights: [Span], passages: [Span]) -> Bool {
  every highlight in highlights {
    every at, sentence in source.sentences {
      not is_in_introduction(source, highlight, 0, at)
        or any passage in passages { passage.covers(sentence) }
    }
  }
}

// Some highlight has a reason to bring the sentence `at`.
spec fn is_called_for(source: Source, highlights: [Span], margin: Margin, at: Int) -> Bool {
  opaque

  any highlight in highlights {
    is_context(source, highlight, highlights, margin, at)
      or is_in_introduction(source, highlight, margin.before, at)
  }
}

// The sentence `at` is called for, or is all that lies between two that are.
spec fn has_a_reason(source: Source, highlights: [Span], margin: Margin, at: Int) -> Bool {
  opaque

  is_called_for(source, highlights, margin, at)
    or (is_called_for(source, highlights, margin, at - 1)
      and is_called_for(source, highlights, margin, at + 1))
}

pub spec fn has_nothing_more(
  source: Source,
  highlights: [Span],
  margin: Margin,
  passages: [Span],
) -> Bool {
  every passage in passages {
    every at, sentence in source.sentences {
      not passage.overlaps(sentence) or has_a_reason(source, highlights, margin, at)
    }
  }
}

// Each end of the passage is a sentence's or a highlight's. So it has no page number between
// sentences, unless it runs across one or she has highlighted it.
pub spec fn has_no_loose_end(source: Source, highlights: [Span], passage: Span) -> Bool {
  opaque

  (source.sentences.any(it => it.from == passage.from)
      or highlights.any(it => it.from == passage.from))
    and (source.sentences.any(it => it.to == passage.to)
      or highlights.any(it => it.to == passage.to))
}

spec fn has_whole_sentences(source: Source, passage: Span) -> Bool {
  every sentence in source.sentences { passage.covers(sentence) or not passage.overlaps(sentence) }
}

// The passages are whole sentences, in order, with two or more left out between each and the next.
pub spec fn are_separate(source: Source, passages: [Span]) -> Bool {
  are_in_order(passages)
    and (every passage in passages { has_whole_sentences(source, passage) })
    and every i in 1..passages.size {
      first_sentence(source, passages[i]) - last_sentence(source, passages[i - 1]) > 2
    }
}
