// The steps from each highlight's own passage to a card's passages.
part of context

spec fn is_introduction(source: Source, introducer: Int, span: Span) -> Bool {
  opaque

  0 <= introducer < source.sentences.size
    and span.covers(source.sentences[introducer])
    and has_whole_sentences(source, span)
    and has_no_loose_end(source, [], span)
    and first_sentence(source, span) <= last_sentence(source, span)
    and every at, sentence in source.sentences {
      span.overlaps(sentence) == comes_with(source, introducer, 0, at)
    }
}

spec fn is_introduction_for(source: Source, highlight: Span, span: Span) -> Bool {
  opaque

  any at in 0..source.sentences.size {
    is_introducer(source, highlight, at) and is_introduction(source, at, span)
  }
}

spec fn has_introductions(source: Source, highlight: Span, spans: [Span]) -> Bool {
  every at in 0..source.sentences.size {
    not is_introducer(source, highlight, at)
      or any span in spans { is_introduction(source, at, span) }
  }
}

proof fn introductions_explain(source: Source, highlights: [Span], spans: [Span]) {
  require every highlight in highlights { has_introductions(source, highlight, spans) }
  claim has_lead_ins(source, highlights, spans)
  claim has_parents(source, highlights, spans)
  claim explains_introducers(source, highlights, spans)
}

// One of the spans has the sentence `at`, or else it's all that lies between two of them.
spec fn has_or_flanks(source: Source, spans: [Span], at: Int) -> Bool {
  opaque

  (any span in spans {
    first_sentence(source, span) <= at <= last_sentence(source, span)
  })
    or ((any span in spans { last_sentence(source, span) == at - 1 })
      and any span in spans { first_sentence(source, span) == at + 1 })
}

spec fn is_joined_from(source: Source, wanted: [Span], passage: Span) -> Bool {
  opaque

  (any span in wanted {
    last_sentence(source, span) == last_sentence(source, passage)
  })
    and every at, sentence in source.sentences {
      not passage.overlaps(sentence) or has_or_flanks(source, wanted, at)
    }
}

proof fn join_close(source: Source, wanted: [Span], earlier: Span, later: Span) {
  require is_joined_from(source, wanted, earlier) and wanted.has(later)
  require earlier.from <= later.from and are_close(source, earlier, later)
  claim is_joined_from(source, wanted, earlier.through(later))
}

spec fn is_all_called_for(source: Source, highlights: [Span], margin: Margin, span: Span) -> Bool {
  opaque

  (first, last) = (first_sentence(source, span), last_sentence(source, span))
  every at in min(first, last)..=max(first, last) { is_called_for(source, highlights, margin, at) }
}

proof fn introduction_is_called_for(
  source: Source,
  highlights: [Span],
  margin: Margin,
  span: Span,
) {
  require first_sentence(source, span) <= last_sentence(source, span)
  require every at, sentence in source.sentences {
    not span.overlaps(sentence)
      or any highlight in highlights { is_in_introduction(source, highlight, 0, at) }
  }

  claim is_all_called_for(source, highlights, margin, span)

  prove every at in first_sentence(source, span)..=last_sentence(source, span) {
    is_called_for(source, highlights, margin, at)
  } by {
    prove every introducer in 0..source.sentences.size {
      not comes_with(source, introducer, 0, at) or comes_with(source, introducer, margin.before, at)
    }
  }
}

proof fn context_explains_it_and_they(
  source: Source,
  highlights: [Span],
  margin: Margin,
  passages: [Span],
) {
  require has_context(source, highlights, margin, passages)
  claim explains_it_and_they(source, highlights, passages)

  prove every highlight in highlights {
    every at, sentence in source.sentences {
      if at > 0 and highlight.overlaps(sentence) and needs_explaining(source, sentence) {
        is_context(source, highlight, highlights, margin, at - 1)
          and is_context(source, highlight, highlights, margin, at)
      }
    }
  }
}
