// Cuts a text into its tokens.
import ./marks { is_mark }
import ./notes { is_footnote_stop_at }
import ./span { Span }
import ./tokens { Token, chars_of, is_in_order }
import ./words { is_in_run, is_letter_at, may_be_in_word }

fn is_in_word(chars: [Char], at: Int) -> Bool {
  is_in_run(chars, at) and not is_footnote_stop_at(chars, at)
}

// Whether a cut just before this character would leave part of a word on each side.
fn splits_word(chars: [Char], at: Size) -> Bool {
  claim if is_letter_at(chars, at - 1) and is_letter_at(chars, at) { result }
  claim if result { may_be_in_word(chars, at - 1) and may_be_in_word(chars, at) }

  is_in_word(chars, at - 1) and is_in_word(chars, at)
}

fn continues_token(chars: [Char], at: Size) -> Bool {
  require 0 < at < chars.size

  (chars[at - 1].is_space() and chars[at].is_space()) or splits_word(chars, at)
}

pub fn tokenize(text: Str) -> List<Token> {
  // Nothing is lost, added or moved.
  claim chars_of(result) == text.char_list()

  claim every token in result { is_whole_in(token, text.char_list()) }
  claim every token in result { is_single_in(token, text.char_list()) }
  claim is_in_order(result)

  chars = text.char_list()
  var tokens = List<Token>(), from: Size = 0
  for to in 1..=chars.size {
    invariant from < to and (to <= chars.size or from == chars.size)
    invariant chars_of(tokens) == chars[..from] and not splits_word(chars, from)
    invariant every token in tokens { token.span.to <= from }
    invariant every token in tokens { is_whole_in(token, chars) }
    invariant is_in_order(tokens)
    invariant every token in tokens { is_single_in(token, chars) }
    invariant every at in from..min(to, chars.size) {
      if chars[from].is_space() { chars[at].is_space() } else { may_be_in_word(chars, at) }
    }

    if to < chars.size and continues_token(chars, to) { continue }
    span = Span { from, to }
    tokens.push(Token(chars, span, is_mark(chars, span)))
    from = to
  }

  tokens
}

// The token is what the text has at its span, and neither of its ends is in the middle of a word.
pub spec fn is_whole_in(token: Token, chars: [Char]) -> Bool {
  opaque

  (from, to) = (token.span.from, token.span.to)
  to <= chars.size
    and token.text.char_list() == chars[from..to]
    and not splits_word(chars, from)
    and not splits_word(chars, to)
}

// The token is all white space, or else has none that divides words.
pub spec fn is_single_in(token: Token, chars: [Char]) -> Bool {
  opaque

  (from, to) = (token.span.from, token.span.to)
  to <= chars.size and every at in from..to {
    if token.kind == :space { chars[at].is_space() } else { may_be_in_word(chars, at) }
  }
}
