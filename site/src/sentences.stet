// Finds where the sentences of a paragraph end. The words listed here are English.
import ./abbreviations { is_title, may_be_abbreviation }
import ./markers { may_be_label }
import ./notes { without_closers, without_footnote }
import ./punctuation { as_keys, is_closer, stops }
import ./span { Span }
import ./tokens { Token, is_divided_into, is_divided_up_to, is_in_order, span_of }
import ./word_list { word_list }

// An ellipsis or a Chinese full stop may end a sentence too, though no footnote number follows one.
const endings = as_keys(stops) + word_list("... 。")

const usual_first_words = word_list("""
  a an the it its they their he his she her we this that these those there such in on at by for
  after before during when while as if but yet however many most some each both
  """)

fn ends_with_stop(tokens: [Token]) -> Bool {
  without_closers(tokens).last() is some(last) and endings.has(last.key)
}

// The "A" of "W. A. Mozart" isn't one.
fn opens_with_usual_word(tokens: [Token]) -> Bool {
  is_initial = tokens[0].key == "a" and tokens.get(1)?.key == "."
  usual_first_words.has(tokens[0].key) and not is_initial
}

// `rest` is what follows, from the next word or symbol on.
pub fn ends_sentence(tokens: [Token], rest: [Token]) -> Bool {
  next = rest[0]
  so_far = without_footnote(tokens)
  if not ends_with_stop(so_far) or next.is_lowercase() or endings.has(next.key) { return false }
  [word, stop] = without_closers(so_far).last_items(2) else return false
  if stop.key != "." { return true }

  is_label = so_far.size == 2 and may_be_label(word.key)
  if is_label or is_title(word.key) { return false }
  word.kind != :word or not may_be_abbreviation(word.key) or opens_with_usual_word(rest)
}

// Chinese and Japanese put no space after a full stop.
fn ends_without_space(so_far: [Token], next: Token) -> Bool {
  last = without_closers(so_far).last() else return false
  last.text is "。" | "！" | "？" and not is_closer(next)
}

// An item's marker stays with its first sentence.
pub fn sentences_of(paragraph: [Token], marker: Span? = none) -> List<Span> {
  proved require is_in_order(paragraph)
  claim is_divided_into(paragraph, result)

  var sentences = List<Span>(), start = 0
  for at in 1..paragraph.size {
    invariant 0 <= start < at
      and start <= paragraph.size
      and is_divided_up_to(paragraph, start, sentences)

    is_start = if paragraph[at - 1].kind == :space {
      not paragraph[at].is_page_number and ends_sentence(paragraph[start..at - 1], paragraph[at..])
    } else {
      ends_without_space(paragraph[start..at], paragraph[at])
    }

    if is_start and span_of(paragraph[start..at]) is some(sentence) and sentence != marker {
      sentences.push(sentence)
      start = at
    }
  }

  if span_of(paragraph[start..]) is some(sentence) { sentences.push(sentence) }
  sentences
}
