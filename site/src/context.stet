// Chooses how much of the chapter goes on a card.
import json { Json }
import ./source { Source }
import ./span { Span }
import ./tokens { Token }
import ./words { word_list }

// A chain of sentences that each lean on the last is followed only this far, so that it fits a
// card.
const most_pulled_in = 3

// A gap of one sentence isn't worth breaking a passage for.
const longest_filled_gap = 1

const pronouns = word_list("it its they their them he his him she her this these")
const pointers = word_list("that those such")

const connectives =
  word_list("however therefore thus hence consequently instead nevertheless then here")

// After one of these, as in "In 1793 he was tried", the subject comes a few words later.
const openers =
  word_list("in on at by for as after before during when once because although if and but yet so")

const opening_size = 6

// How many more sentences the student has asked for on each side.
pub data Margin { before: u8 = 0, after: u8 = 0 }

pub Margin is Json

// "It's" and "they're" count as "it" and "they".
fn is_one_of(word: Token, list: [Text]) -> Bool { list.has(word.key.cut('\'').0) }

// The word in a sentence's opening that refers back to an earlier one, if there is any.
fn leaning_word(source: Source, sentence: Span) -> Text? {
  words = source.wording_of(sentence).filter(token => token.kind == :word or token.key == ",")
  first = try words.first()
  if is_one_of(first, connectives) or is_one_of(first, pointers) { return first.text }

  for at, word in words.first_items(opening_size) {
    opens = at == 0 or is_one_of(first, openers) or words[at - 1].key == ","
    if (opens and is_one_of(word, pronouns)) or word.key == "latter" { return word.text }
  }

  none
}

// Whether every word here is highlighted, which would leave a card with nothing to go on.
fn is_all_blank(source: Source, sentence: Span, highlights: [Span]) -> Bool {
  source.wording_of(sentence)
    .all(token => token.kind != :word or highlights.any(it => it.overlaps(token.span)))
}

fn first_sentence(source: Source, span: Span) -> Int {
  source.sentences.partition_point(sentence => sentence.to <= span.from)
}

fn last_sentence(source: Source, span: Span) -> Int {
  source.sentences.partition_point(sentence => sentence.from < span.to) - 1
}

// The word for whose sake this highlight's card also has the sentence before it.
pub fn reason_to_pull_in(source: Source, highlight: Span) -> Text? {
  at = first_sentence(source, highlight)
  if at == 0 { return none }
  leaning_word(source, try source.sentences.get(at))
}

// The earliest sentence that has to come with this one.
fn first_pulled_in(source: Source, own: Int) -> Int {
  var first = own
  while first > max(0, own - most_pulled_in)
      and leaning_word(source, source.sentences[first]) is not none {
    first -= 1
  }

  first
}

// Goes back from a passage's first sentence by this many that the card wouldn't have anyway.
fn step_back(source: Source, highlight: Span, first: Int, count: Int) -> Int {
  list = source.lists.first_where(it => it.span().overlaps(highlight)) else return first - count
  lead_in = source.lead_in(list) else return first - count
  steps_to_join = max(0, first - lead_in - 1 - longest_filled_gap)
  if count <= steps_to_join { return first - count }
  min(first, first_pulled_in(source, lead_in)) - (count - steps_to_join)
}

fn passage_around(source: Source, highlight: Span, linked: [Span], margin: Margin) -> Span {
  claim result.covers(highlight)

  (own, last) = (first_sentence(source, highlight), last_sentence(source, highlight))
  if last < own { return highlight }

  is_blank = source.sentences[own..=last].all(sentence => is_all_blank(source, sentence, linked))
  padding = if is_blank { 1 } else { 0 }
  first = min(first_pulled_in(source, own), own - padding)
  opening = source.sentences[max(step_back(source, highlight, first, margin.before), 0)]
  closing = source.sentences[min(last + padding + margin.after, source.sentences.size - 1)]
  highlight.through(opening).through(closing)
}

// Each list that has a highlight in it has its lead-in in one of the passages.
pub spec fn has_lead_ins(source: Source, highlights: [Span], passages: [Span]) -> Bool {
  every list in source.lists {
    if highlights.any(it => it.overlaps(list.span())) and source.lead_in(list) is some(at) {
      any passage in passages { passage.covers(source.sentences[at]) }
    }
  }
}

fn lead_ins_for(source: Source, highlights: [Span]) -> List<Span> {
  claim has_lead_ins(source, highlights, result)

  var lead_ins = List<Span>()
  for list in source.lists {
    if not highlights.any(it => it.overlaps(list.span())) { continue }
    at = source.lead_in(list) else continue
    lead_ins.push(source.sentences[first_pulled_in(source, at)].through(source.sentences[at]))
  }

  lead_ins
}

fn are_close(source: Source, earlier: Span, later: Span) -> Bool {
  first_sentence(source, later) - last_sentence(source, earlier) - 1 <= longest_filled_gap
}

// The passages of a card, in reading order. There's just one unless the highlights are far from
// each other, or from their list's lead-in.
pub fn passages_around(source: Source, highlights: [Span], margin: Margin) -> List<Span> {
  claim every highlight in highlights {
    any passage in result { passage.covers(highlight) }
  }

  claim has_lead_ins(source, highlights, result)

  wanted = lead_ins_for(source, highlights)
    + highlights.map(highlight => passage_around(source, highlight, highlights, margin))
  var passages = List<Span>()
  for passage in wanted.sorted_by(span => span.from) {
    if passages.last() is some(last) and are_close(source, last, passage) {
      passages[passages.size - 1] = last.through(passage)
    } else {
      passages.push(passage)
    }
  }

  passages
}
