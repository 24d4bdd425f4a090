// Cuts a text into tokens, which are the smallest things that a card can hide or show.
import unicode
import ./span { Span }
import ./words { key_of, splits_word }

pub type Kind = word | space | symbol

// A whole word, a run of white space, or a symbol such as a comma.
pub type Token {
  pub readonly text: Text,
  pub readonly key: Text,
  pub readonly kind: Kind,
  pub readonly span: Span,
}
  claim @key == key_of(@text)

fn Token.new(chars: [Char], span: Span) -> Token {
  require span.to <= chars.size
  claim result.span == span
  claim result.text.char_list() == chars[span.from..span.to]

  text = Text.from_chars(chars[span.from..span.to])
  Token { key: key_of(text), text, kind: kind_of(chars[span.from]), span }
}

fn kind_of(first: Char) -> Kind {
  if first.is_space() { :space } else if unicode.is_word_char(first) { :word } else { :symbol }
}

fn continues_token(chars: [Char], at: Size) -> Bool {
  require 0 < at < chars.size

  splits_word(chars, at) or (chars[at - 1].is_space() and chars[at].is_space())
}

pub fn tokenize(text: Str) -> List<Token> {
  // Nothing is lost, added or moved.
  claim chars_of(result) == text.char_list()

  claim every token in result { is_whole_in(token, text.char_list()) }
  claim is_in_order(result)

  chars = text.char_list()
  var tokens = List<Token>(), from: Size = 0
  for to in 1..=chars.size {
    invariant from < to and (to <= chars.size or from == chars.size)
    invariant chars_of(tokens) == chars[..from] and not splits_word(chars, from)
    invariant every token in tokens { is_whole_in(token, chars) and token.span.to <= from }
    invariant is_in_order(tokens)

    if to < chars.size and continues_token(chars, to) { continue }
    tokens.push(Token(chars, Span { from, to }))
    from = to
  }

  tokens
}

pub spec fn chars_of(tokens: [Token]) -> [Char] { tokens.flat_map(token => token.text.char_list()) }

// The tokens' keys, run together.
pub spec fn spelling(tokens: [Token]) -> [u8] { tokens.flat_map(token => token.key.bytes) }

// The token is what the text has at its span, and neither of its ends is in the middle of a word.
pub spec fn is_whole_in(token: Token, chars: [Char]) -> Bool {
  (from, to) = (token.span.from, token.span.to)
  to <= chars.size
    and token.text.char_list() == chars[from..to]
    and not splits_word(chars, from)
    and not splits_word(chars, to)
}

pub spec fn is_in_order(tokens: [Token]) -> Bool {
  every later in 0..tokens.size {
    every earlier in 0..later { tokens[earlier].span.to <= tokens[later].span.from }
  }
}

pub fn text_of(tokens: [Token]) -> Text {
  claim result.char_list() == chars_of(tokens)

  var text = ""
  for token in tokens { text.add(token.text) }
  text
}

// The span from the first of these tokens to the last, without any white space at its ends.
pub fn span_of(tokens: [Token]) -> Span? {
  first = try tokens.first_where(token => token.kind != :space)
  last = try tokens.last_where(token => token.kind != :space)
  first.span.through(last.span)
}

// A word such as "pH" or "mRNA" doesn't count, since it may begin a sentence.
pub fn Token.is_lowercase(self) -> Bool {
  chars = @text.char_list()
  chars.first_items(1).any(unicode.is_lower) and not chars.any(unicode.is_upper)
}
