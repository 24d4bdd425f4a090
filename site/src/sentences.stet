// Finds where the sentences of a paragraph end. The words listed here are English.
import ./abbreviations { is_title, may_be_abbreviation }
import ./markers { may_be_label }
import ./span { Span }
import ./tokens { Token, is_divided_into, is_divided_up_to, is_in_order, span_of, text_of }
import ./word_list { word_list }
import ./words { is_footnote_char, is_footnote_number }

const stops = word_list(". ! ? ... 。")
const closers = word_list(`" ' ) ] » 」`)

// A period after one of these is a decimal point, as in "p<.05".
const number_openers = word_list("= < > ≤ ≥ ≈ ± × / , : ( [ - –")

const usual_first_words = word_list("""
  a an the it its they their he his she her we this that these those there such in on at by for
  after before during when while as if but yet however many most some each both
  """)

// Leaves out what may come after a full stop, which is a quote, a bracket or a note such as [12].
fn without_closers(tokens: [Token]) -> [Token] {
  var end = tokens.size
  while end > 0 and closers.has(tokens[end - 1].key) {
    is_note = end >= 3 and tokens[end - 3].key == "[" and tokens[end - 1].key == "]"
    end -= if is_note { 3 } else { 1 }
  }

  tokens[..end]
}

fn ends_with_stop(tokens: [Token]) -> Bool {
  without_closers(tokens).last() is some(last) and stops.has(last.key)
}

// Leaves out a footnote number at the end. White space or the text's end has to come next.
pub fn without_footnote(tokens: [Token]) -> [Token] {
  before = tokens.find_last_where(token => not token.text.char_list().all(is_footnote_char))
    else return tokens
  (said, number) = (tokens[..=before], text_of(tokens[before + 1..]).char_list())
  if not is_footnote_number(number) { return tokens }

  follows_stop = without_closers(said).last() is some(stop) and stop.text is "." | "!" | "?"
  is_decimal = number[0].is_digit() and ends_with_decimal_point(said)
  if follows_stop and not is_decimal { said } else { tokens }
}

// Whether the last token is a period that closes no word, as in "a .45 Colt" or "$.50".
pub fn ends_with_decimal_point(tokens: [Token]) -> Bool {
  nearest = tokens.last_where(token => token.kind != :symbol or number_openers.has(token.text))
  tokens.last()?.text == "." and nearest?.kind != :word
}

// The "A" of "W. A. Mozart" isn't one.
fn opens_with_usual_word(tokens: [Token]) -> Bool {
  is_initial = tokens[0].key == "a" and tokens.get(1)?.key == "."
  usual_first_words.has(tokens[0].key) and not is_initial
}

// `rest` is what follows, from the next word or symbol on.
pub fn ends_sentence(tokens: [Token], rest: [Token]) -> Bool {
  next = rest[0]
  so_far = without_footnote(tokens)
  if not ends_with_stop(so_far) or next.is_lowercase() or stops.has(next.key) { return false }
  [word, stop] = without_closers(so_far).last_items(2) else return false
  if stop.key != "." { return true }

  is_label = so_far.size == 2 and may_be_label(word.key)
  if is_label or is_title(word.key) { return false }
  word.kind != :word or not may_be_abbreviation(word.key) or opens_with_usual_word(rest)
}

// Chinese and Japanese put no space after a full stop.
fn ends_without_space(so_far: [Token], next: Token) -> Bool {
  last = without_closers(so_far).last() else return false
  last.text is "。" | "！" | "？" and not closers.has(next.key)
}

// An item's marker stays with its first sentence.
pub fn sentences_of(paragraph: [Token], marker: Span? = none) -> List<Span> {
  proved require is_in_order(paragraph)
  claim is_divided_into(paragraph, result)

  var sentences = List<Span>(), start = 0
  for at in 1..paragraph.size {
    invariant 0 <= start < at
      and start <= paragraph.size
      and is_divided_up_to(paragraph, start, sentences)

    is_start = if paragraph[at - 1].kind == :space {
      not paragraph[at].is_page_number and ends_sentence(paragraph[start..at - 1], paragraph[at..])
    } else {
      ends_without_space(paragraph[start..at], paragraph[at])
    }

    if is_start and span_of(paragraph[start..at]) is some(sentence) and sentence != marker {
      sentences.push(sentence)
      start = at
    }
  }

  if span_of(paragraph[start..]) is some(sentence) { sentences.push(sentence) }
  sentences
}
