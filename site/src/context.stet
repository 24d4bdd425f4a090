// Chooses how much of the chapter goes on a card.
import json { Json }
import ./lists { ItemList }
import ./markers { may_be_label }
import ./source { Source }
import ./span { Span, are_in_order }
import ./tokens { Token }
import ./word_list { word_list }

part context_rules
part proofs/context

// A chain of sentences that each lean on the last is followed only this far, so that it fits a
// card.
const most_pulled_in = 3

// A gap of one sentence isn't worth breaking a passage for.
const longest_filled_gap = 1

const pronouns = word_list("it its they their them he his him she her this these")
const pointers = word_list("that those such")

const connectives =
  word_list("however therefore thus hence consequently instead nevertheless then here")

// After one of these, as in "In 1793 he was tried", the subject comes a few words later.
const openers =
  word_list("in on at by for as after before during when once because although if and but yet so")

const opening_size = 6

// How many more sentences the student has asked for on each side.
pub data Margin { before: u8 = 0, after: u8 = 0 }

pub Margin is Json

// "It's" and "they're" count as "it" and "they".
fn is_one_of(word: Token, list: [Text]) -> Bool { list.has(word.key.cut('\'').0) }

fn is_word_or_comma(token: Token) -> Bool { token.kind == :word or token.key == "," }

// Leaves out the labels of "(a) It" or "[3] They", which the capital after them gives away.
fn without_labels(words: [Token]) -> [Token] {
  claim every word in result { words.has(word) }
  claim if words.first() is some(word) and word.key is "it" | "they" { result == words }

  first = words.find_where(word => not may_be_label(word.key)) else return words
  if words[first].is_lowercase() { words } else { words[first..] }
}

// The word in a sentence's opening that refers back to an earlier one, if there is any.
fn leaning_word(source: Source, sentence: Span) -> Text? {
  claim if opens_with_it_or_they(source, sentence) { result is not none }
  claim if result is some(text) {
    any word in source.wording_of(sentence) { word.text == text and refers_back(word) }
  }

  words = without_labels(source.wording_of(sentence).filter(is_word_or_comma))
  first = try words.first()
  if is_one_of(first, connectives) or is_one_of(first, pointers) { return first.text }

  for at, word in words.first_items(opening_size) {
    opens = at == 0 or is_one_of(first, openers) or words[at - 1].key == ","
    if (opens and is_one_of(word, pronouns)) or word.key == "latter" { return word.text }
  }

  none
}

// Whether every word here is highlighted, which would leave a card with nothing to go on.
fn is_all_blank(source: Source, sentence: Span, highlights: [Span]) -> Bool {
  source.wording_of(sentence)
    .all(token => token.kind != :word or highlights.any(it => it.overlaps(token.span)))
}

fn first_sentence(source: Source, span: Span) -> Int {
  claim 0 <= result <= source.sentences.size
  claim every at, sentence in source.sentences { (at < result) == (sentence.to <= span.from) }

  source.sentences.partition_point(sentence => sentence.to <= span.from)
}

fn last_sentence(source: Source, span: Span) -> Int {
  claim -1 <= result < source.sentences.size
  claim every at, sentence in source.sentences { (at <= result) == (sentence.from < span.to) }

  source.sentences.partition_point(sentence => sentence.from < span.to) - 1
}

// The word for whose sake this highlight's card also has the sentence before it.
pub fn reason_to_pull_in(source: Source, highlight: Span) -> Text? {
  at = first_sentence(source, highlight)
  if at == 0 or last_sentence(source, highlight) < at { return none }
  leaning_word(source, source.sentences[at])
}

// The earliest sentence that has to come with this one.
fn first_pulled_in(source: Source, own: Int) -> Int {
  proved require 0 <= own < source.sentences.size
  claim 0 <= result <= own
  claim every at in 0..=own { (at >= result) == is_pulled_in(source, own, at) }

  var first = own
  while first > max(0, own - most_pulled_in)
      and leaning_word(source, source.sentences[first]) is not none {
    invariant max(0, own - 3) <= first <= own
    invariant every later in first + 1..=own { leans(source, later) }

    first -= 1
  }

  first
}

// A highlight in a list has introducers, which are the list's lead-in and the last sentence of each
// of its item's parents. This gives their positions, with the nearest first.
fn introducers_of(source: Source, highlight: Span) -> List<Int> {
  claim every at in result {
    0 <= at < source.sentences.size and is_introducer(source, highlight, at)
  }

  claim every at in 0..source.sentences.size {
    result.has(at) or not is_introducer(source, highlight, at)
  }

  var found = List<Int>()
  for done, list in source.lists {
    invariant every i in 0..done {
      not highlight.overlaps(source.lists[i].span()) or every at in 0..source.sentences.size {
        found.has(at) or not is_introducer_in_list(source, source.lists[i], highlight, at)
      }
    }

    if highlight.overlaps(list.span()) { found += introducers_in_list(source, list, highlight) }
  }

  found.sorted_by(at => -at)
}

fn introducers_in_list(source: Source, list: ItemList, highlight: Span) -> List<Int> {
  claim every at in result {
    0 <= at < source.sentences.size and is_introducer_in_list(source, list, highlight, at)
  }

  claim every at in 0..source.sentences.size {
    result.has(at) or not is_introducer_in_list(source, list, highlight, at)
  }

  var found = List<Int>()
  for done, item in list.items {
    invariant every at in found {
      at < source.sentences.size and is_introducer_in_list(source, list, highlight, at)
    }

    invariant every i in 0..done {
      not highlight.overlaps(list.items[i].span)
        or every parent in list.items[i].parents { found.has(last_sentence(source, parent)) }
    }

    if highlight.overlaps(item.span) {
      found += item.parents.map(parent => last_sentence(source, parent))
    }
  }

  if found.any(at => at < 0) { panic("every item has a sentence") }
  if source.lead_in(list) is some(at) { found.push(at) }
  found
}

// Goes back from a passage's first sentence by this many that the card wouldn't have anyway.
fn step_back(source: Source, highlight: Span, first: Int, count: u8) -> Int {
  claim result <= first - count
  claim every at in max(0, result)..first - count {
    is_in_introduction(source, highlight, count, at)
  }

  var start = first, left = Int(count)
  for introducer in introducers_of(source, highlight) {
    // What's gained by skipping is all within `count` of some introduction.
    invariant every at in max(0, start - left)..first - count {
      is_in_introduction(source, highlight, count, at)
    }

    steps_to_join = max(0, start - introducer - 1 - longest_filled_gap)
    if left <= steps_to_join { break }
    left -= steps_to_join
    start = min(start, first_pulled_in(source, introducer))
  }

  start - left
}

fn passage_around(source: Source, highlight: Span, linked: [Span], margin: Margin) -> Span {
  claim result.covers(highlight) and has_whole_sentences(source, result)
  claim not linked.has(highlight) or has_no_loose_end(source, linked, result)
  claim result == highlight or first_sentence(source, result) <= last_sentence(source, result)
  claim every at, sentence in source.sentences {
    if is_context(source, highlight, linked, margin, at) {
      result.covers(sentence)
    } else {
      not result.overlaps(sentence) or is_in_introduction(source, highlight, margin.before, at)
    }
  }

  if source.sentences.is_empty() { return highlight }

  // A highlighted page number may have no sentence of its own, and then it gets its neighbors.
  (own, last) = (first_sentence(source, highlight), last_sentence(source, highlight))
  is_blank = source.sentences[own..last + 1].all(sentence => is_all_blank(source, sentence, linked))
  padding = if is_blank { 1 } else { 0 }
  first = if last < own { last } else { min(first_pulled_in(source, own), own - padding) }
  opening = source.sentences[max(step_back(source, highlight, first, margin.before), 0)]
  closing = source.sentences[min(last + padding + margin.after, source.sentences.size - 1)]
  highlight.through(opening).through(closing)
}

fn all_introductions(source: Source, highlights: [Span]) -> List<Span> {
  claim has_lead_ins(source, highlights, result) and has_parents(source, highlights, result)
  claim explains_introducers(source, highlights, result)
  claim every passage in result { has_no_loose_end(source, [], passage) }
  claim every passage in result {
    has_whole_sentences(source, passage)
      and first_sentence(source, passage) <= last_sentence(source, passage)
  }

  claim every passage in result {
    every at, sentence in source.sentences {
      not passage.overlaps(sentence)
        or any highlight in highlights { is_in_introduction(source, highlight, 0, at) }
    }
  }

  var spans = List<Span>()
  for highlight in highlights { spans += introductions_of(source, highlight) }

  proof introductions_explain(source, highlights, spans)
  spans
}

fn introductions_of(source: Source, highlight: Span) -> List<Span> {
  claim has_introductions(source, highlight, result)
  claim every span in result { is_introduction_for(source, highlight, span) }

  introducers_of(source, highlight).map(at => introduction(source, at))
}

// An introduction is an introducer, with the sentences that it pulls in.
fn introduction(source: Source, introducer: Int) -> Span {
  require 0 <= introducer < source.sentences.size
  claim is_introduction(source, introducer, result)

  source.sentences[first_pulled_in(source, introducer)].through(source.sentences[introducer])
}

fn are_close(source: Source, earlier: Span, later: Span) -> Bool {
  first_sentence(source, later) - last_sentence(source, earlier) - 1 <= longest_filled_gap
}

// Makes one passage of any that overlap or are close.
fn joined(source: Source, wanted: [Span]) -> List<Span> {
  proved require every later in 0..wanted.size {
    every earlier in 0..later { wanted[earlier].from <= wanted[later].from }
  }

  proved require every span in wanted { has_whole_sentences(source, span) }
  claim are_separate(source, result)
  claim every span in wanted {
    any passage in result { passage.covers(span) }
  }

  claim every passage in result { is_joined_from(source, wanted, passage) }
  claim every passage in result {
    wanted.any(it => it.from == passage.from) and wanted.any(it => it.to == passage.to)
  }

  var passages = List<Span>()
  for done, passage in wanted {
    invariant are_separate(source, passages)

    // The passages so far have all that was wanted so far, and only short gaps besides.
    invariant every i in 0..done {
      any made in passages { made.covers(wanted[i]) }
    }

    invariant every made in passages { is_joined_from(source, wanted, made) }
    invariant every made in passages {
      every i in done..wanted.size { made.from <= wanted[i].from }
    }

    if passages.last() is some(last) and are_close(source, last, passage) {
      proof join_close(source, wanted, last, passage)
      passages[passages.size - 1] = last.through(passage)
    } else {
      passages.push(passage)
    }
  }

  passages
}

// What each highlight and each of their lists would have on a card by itself.
fn wanted_spans(source: Source, highlights: [Span], margin: Margin) -> List<Span> {
  claim has_context(source, highlights, margin, result)
  claim has_lead_ins(source, highlights, result) and has_parents(source, highlights, result)
  claim explains_introducers(source, highlights, result)
  claim every span in result { has_whole_sentences(source, span) }
  claim every span in result { has_no_loose_end(source, highlights, span) }
  claim every span in result { is_all_called_for(source, highlights, margin, span) }

  introductions = all_introductions(source, highlights)
  prove every span in introductions { is_all_called_for(source, highlights, margin, span) } by {
    introduction_is_called_for(source, highlights, margin, span)
  }

  around = highlights.map(highlight => passage_around(source, highlight, highlights, margin))
  introductions + around
}

// The passages of a card, in reading order. There's just one unless the highlights are far from
// each other, or from their items' parents or their list's lead-in.
pub fn passages_around(source: Source, highlights: [Span], margin: Margin) -> List<Span> {
  claim every highlight in highlights {
    any passage in result { passage.covers(highlight) }
  }

  claim has_lead_ins(source, highlights, result) and has_parents(source, highlights, result)
  claim explains_introducers(source, highlights, result)
  claim has_context(source, highlights, margin, result)
  claim explains_it_and_they(source, highlights, result)
  claim has_nothing_more(source, highlights, margin, result)
  claim every passage in result { has_no_loose_end(source, highlights, passage) }
  claim are_separate(source, result)

  wanted = wanted_spans(source, highlights, margin).sorted_by(span => span.from)
  prove every at in 0..source.sentences.size {
    not has_or_flanks(source, wanted, at) or has_a_reason(source, highlights, margin, at)
  }

  passages = joined(source, wanted)
  proof context_explains_it_and_they(source, highlights, margin, passages)
  passages
}
