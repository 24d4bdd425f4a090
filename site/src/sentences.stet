// Finds where the sentences of a paragraph end. The words listed here are English.
import ./span { Span }
import ./tokens { Token, span_of }
import ./words { word_list }

const stops = word_list(". ! ? ... 。")
const closers = word_list(`" ' ) ] » 」`)

// These come before a name or an example, so their period never ends a sentence.
const titles = word_list("mr mrs dr prof st mt gen capt lt col gov rev sen vs cf e.g i.e approx")

// The period of one of these, or of an initial, ends a sentence only if a usual first word follows.
const abbreviations =
  word_list("etc al fig figs no vol ch pp ca eq ms jr sr inc ltd co jan feb aug sept oct nov dec")

const usual_first_words = word_list("""
  a an the it its they their he his she her we this that these those there such in on at by for
  after before during when while as if but yet however many most some each both
  """)

// Leaves out what may come after a full stop, which is a quote, a bracket or a note such as [12].
fn without_closers(tokens: [Token]) -> [Token] {
  var end = tokens.size
  while end > 0 and closers.has(tokens[end - 1].key) {
    is_note = end >= 3 and tokens[end - 3].key == "[" and tokens[end - 1].key == "]"
    end -= if is_note { 3 } else { 1 }
  }

  tokens[..end]
}

fn ends_with_stop(tokens: [Token]) -> Bool {
  without_closers(tokens).last() is some(last) and stops.has(last.key)
}

fn may_be_abbreviation(word: Token) -> Bool {
  is_initials = word.key.split('.').all(part => part.size == 1 and not part[0].is_digit())
  word.kind == :word and (is_initials or abbreviations.has(word.key))
}

pub fn ends_sentence(so_far: [Token], next: Token) -> Bool {
  if not ends_with_stop(so_far) or next.is_lowercase() or stops.has(next.key) { return false }
  [word, stop] = without_closers(so_far).last_items(2) else return false
  if stop.key != "." { return true }

  is_list_number = so_far.size == 2 and word.key.to_int() is not none
  if is_list_number or titles.has(word.key) { return false }
  not may_be_abbreviation(word) or usual_first_words.has(next.key)
}

// Chinese and Japanese put no space after a full stop.
fn ends_without_space(so_far: [Token], next: Token) -> Bool {
  last = without_closers(so_far).last() else return false
  last.text is "。" | "！" | "？" and not closers.has(next.key)
}

// An item's marker stays with its first sentence.
pub fn sentences_of(paragraph: [Token], marker: Span? = none) -> List<Span> {
  var sentences = List<Span>(), start = 0
  for at in 1..paragraph.size {
    is_start = if paragraph[at - 1].kind == :space {
      ends_sentence(paragraph[start..at - 1], paragraph[at])
    } else {
      ends_without_space(paragraph[start..at], paragraph[at])
    }

    if is_start and span_of(paragraph[start..at]) is some(sentence) and sentence != marker {
      sentences.push(sentence)
      start = at
    }
  }

  if span_of(paragraph[start..]) is some(sentence) { sentences.push(sentence) }
  sentences
}
