// Tokens are the smallest things that a card can hide or show.
import unicode
import ./page_numbers { page_number_at }
import ./span { Span, are_in_order }
import ./words { is_word_char_at, key_of }

pub type Kind = word | space | symbol

// A whole word, a run of white space, or a symbol such as a comma.
pub type Token {
  pub readonly text: Text,
  pub readonly key: Text,
  pub readonly kind: Kind,
  pub readonly span: Span,
  pub readonly is_page_number: Bool,
  pub readonly is_mark: Bool,
}
  claim @key == key_of(@text)
  claim if @is_page_number {
    @text.char_list().size <= 3 and @text.char_list().all(c => c.is_digit())
  }

pub fn Token.new(chars: [Char], span: Span, is_mark: Bool) -> Token {
  require span.to <= chars.size
  claim result.span == span and (result.kind == :space) == chars[span.from].is_space()
  claim result.text.char_list() == chars[span.from..span.to]

  text = Text.from_chars(chars[span.from..span.to])
  Token {
    key: key_of(text),
    text,
    kind: kind_at(chars, span.from),
    span,
    is_page_number: page_number_at(chars, span.from) == span,
    is_mark,
  }
}

fn kind_at(chars: [Char], at: Size) -> Kind {
  require at < chars.size
  claim if chars[at] is 'a'..='z' | 'A'..='Z' | '0'..='9' { result == :word }

  if chars[at].is_space() { :space } else if is_word_char_at(chars, at) { :word } else { :symbol }
}

pub spec fn chars_of(tokens: [Token]) -> [Char] { tokens.flat_map(token => token.text.char_list()) }

// The tokens' keys, run together.
pub spec fn spelling(tokens: [Token]) -> [u8] { tokens.flat_map(token => token.key.bytes) }

// Whether a reader passes over the token, on her way from one word of an answer to the next.
pub fn Token.is_silent(self) -> Bool { @kind == :space or @is_mark }

pub spec fn is_in_order(tokens: [Token]) -> Bool {
  every later in 0..tokens.size {
    every earlier in 0..later { tokens[earlier].span.to <= tokens[later].span.from }
  }
}

// The spans are in order and don't overlap, and each word or symbol is whole in one of them.
pub spec fn is_divided_into(tokens: [Token], spans: [Span]) -> Bool {
  are_in_order(spans)
    and (every span in spans { has_ends_in(span, tokens) })
    and every token in tokens { is_accounted_for(token, spans) }
}

// Only white space may be left out.
pub spec fn is_accounted_for(token: Token, spans: [Span]) -> Bool {
  token.kind == :space or any span in spans { span.covers(token.span) }
}

// The span begins with one of these words or symbols, and ends with one.
pub spec fn has_ends_in(span: Span, tokens: [Token]) -> Bool {
  (any token in tokens { token.kind != :space and token.span.from == span.from })
    and any token in tokens { token.kind != :space and token.span.to == span.to }
}

pub fn is_page_number_in(span: Span, tokens: [Token]) -> Bool {
  tokens.any(token => token.is_page_number and token.span == span)
}

pub fn text_of(tokens: [Token]) -> Text {
  claim result.char_list() == chars_of(tokens)

  var text = ""
  for token in tokens { text.add(token.text) }
  text
}

// The span from the first of these tokens to the last, without any white space at its ends.
pub fn span_of(tokens: [Token]) -> Span? {
  claim if result is some(span) { has_ends_in(span, tokens) }
  claim not is_in_order(tokens) or every token in tokens {
    token.kind == :space or (result is some(span) and span.covers(token.span))
  }

  first = try tokens.first_where(token => token.kind != :space)
  last = try tokens.last_where(token => token.kind != :space)
  first.span.through(last.span)
}

// A word such as "pH" or "mRNA" doesn't count, since it may begin a sentence.
pub fn Token.is_lowercase(self) -> Bool {
  chars = @text.char_list()
  chars.first_items(1).any(unicode.is_lower) and not chars.any(unicode.is_upper)
}

// The spans divide the tokens before this one, and touch none of the rest.
pub spec fn is_divided_up_to(tokens: [Token], end: Int, spans: [Span]) -> Bool {
  opaque

  are_in_order(spans)
    and (every span in spans { has_ends_in(span, tokens) })
    and every at, token in tokens {
      if at < end {
        is_accounted_for(token, spans)
      } else {
        every span in spans { span.to <= token.span.from }
      }
    }
}

pub proof fn next_run_divides(tokens: [Token], start: Int, end: Int, spans: [Span]) {
  require 0 <= start <= end <= tokens.size and is_in_order(tokens)
  require is_divided_up_to(tokens, start, spans)
  claim if span_of(tokens[start..end]) is some(span) {
    is_divided_up_to(tokens, end, spans + [span])
  } else {
    is_divided_up_to(tokens, end, spans)
  }
}
