// The ways of looking for an answer's repeats. Each has a spec function that says which words it
// finds, and is proved to find just those.
import ./forms { Forms }
import ./phrase { Phrase }
import ./tokens { Token }

// Whether a search compares a text's marks as it does its words, or passes over them.
pub type Reading = as_written | past_marks

pub type Search =
  // The same tokens in the same order, each in any of its forms.
  | word_for_word(parts: List<Token>, reading: Reading)
  // The same letters and signs, however they're spaced.
  | spelled(key: Text, reading: Reading)
  // The same words, with any break for each of theirs, and perhaps another ending.
  | phrase(Phrase)

pub spec fn Search.finds(self, words: [Token], forms: Forms) -> Bool {
  opaque

  match self {
    :word_for_word(parts, :as_written) => is_word_for_word(words, parts, forms)
    :word_for_word(parts, :past_marks) => is_word_for_word_past_marks(words, parts, forms)
    :spelled(key, reading) => spells(words, key, reading, forms)
    :phrase(phrase) => phrase.runs_through(words)
  }
}

// How many of the first tokens the search finds, or 0 if it finds nothing that begins there.
pub fn Search.count_in(self, tokens: [Token], forms: Forms) -> Size {
  require tokens.size > 0
  claim result <= tokens.size
  claim result == 0 or @finds(tokens[..result], forms)
  claim result > 0 or every size in 1..=tokens.size { not @finds(tokens[..size], forms) }
  claim if self is :word_for_word(parts, :as_written)
      and parts.size <= tokens.size
      and every i in 0..parts.size { tokens[i].key == parts[i].key } {
    result == parts.size
  }

  match self {
    :word_for_word(parts, :as_written) => count_echoing(tokens, parts, forms)
    :word_for_word(parts, :past_marks) => count_echoing_past_marks(tokens, parts, forms)
    :spelled(key, reading) => count_spelling(tokens, key, reading, forms)
    :phrase(phrase) => phrase.count_in(tokens)
  }
}

// What a reader says aloud, which leaves out marks and white space.
pub spec fn said(tokens: [Token]) -> [Token] { tokens.filter(token => not token.is_silent()) }

spec fn is_word_for_word(words: [Token], parts: [Token], forms: Forms) -> Bool {
  words.size == parts.size and every i, word in words { forms.is_form_of(word, parts[i]) }
}

// The run begins and ends with a word, so that it hides no more than it has to.
spec fn is_word_for_word_past_marks(run: [Token], parts: [Token], forms: Forms) -> Bool {
  run.size > 0
    and not run[0].is_silent()
    and not run[run.size - 1].is_silent()
    and is_word_for_word(said(run), parts, forms)
}

// How many of the first tokens echo these parts of an answer, one for one, or 0 if they don't.
fn count_echoing(tokens: [Token], parts: [Token], forms: Forms) -> Size {
  claim result
    == if parts.size <= tokens.size and is_word_for_word(tokens[..parts.size], parts, forms) {
      parts.size
    } else {
      0
    }

  is_echo = parts.size <= tokens.size and every i, part in parts { forms.echoes(tokens[i], part) }
  if is_echo { parts.size } else { 0 }
}

// The same, though any marks or white space may come between them.
fn count_echoing_past_marks(tokens: [Token], parts: [Token], forms: Forms) -> Size {
  require tokens.size > 0
  claim result <= tokens.size
  claim result == 0 or is_word_for_word_past_marks(tokens[..result], parts, forms)
  claim result > 0 or every size in 1..=tokens.size {
    not is_word_for_word_past_marks(tokens[..size], parts, forms)
  }

  if parts.is_empty() or tokens[0].is_silent() { return 0 }
  var done = 0
  for at, token in tokens {
    invariant 0 <= done < parts.size and is_word_for_word(said(tokens[..at]), parts[..done], forms)

    if token.is_silent() { continue }
    prove every size in at + 1..=tokens.size { said(tokens[..size]).get(done) == token }

    if not forms.echoes(token, parts[done]) { return 0 }
    done += 1
    if done == parts.size { return at + 1 }
  }

  0
}

// The words have this key, however they're spaced, or they're one word with a long key inside it.
spec fn spells(words: [Token], key: Str, reading: Reading, forms: Forms) -> Bool {
  words.first() is some(first)
    and key_in(first, reading) != ""
    and (keys_in(words, reading) == key.bytes
      or (forms.is_long and words.size == 1 and first.key.contains(key)))
}

fn key_in(token: Token, reading: Reading) -> Str {
  if reading == :past_marks and token.is_silent() { "" } else { token.key }
}

spec fn keys_in(tokens: [Token], reading: Reading) -> [u8] {
  tokens.flat_map(token => key_in(token, reading).bytes)
}

// How many of the first tokens spell this key between them, or 0 if they don't.
fn count_spelling(tokens: [Token], key: Str, reading: Reading, forms: Forms) -> Size {
  claim result <= tokens.size
  claim result == 0 or spells(tokens[..result], key, reading, forms)
  claim result > 0
    or every size in 1..=tokens.size { not spells(tokens[..size], key, reading, forms) }

  first = tokens.first() else return 0
  if key_in(first, reading).is_empty() { return 0 }
  if forms.is_long and first.key.contains(key) { return 1 }

  var rest = key
  for at, token in tokens {
    invariant keys_in(tokens[..at], reading) + rest.bytes == key.bytes
    invariant rest != "" or at == 0

    prove every size in at + 1..=tokens.size {
      if keys_in(tokens[..size], reading) == key.bytes { rest.starts_with(key_in(token, reading)) }
    } by {
      prove tokens[..size] == tokens[..at] + [token] + tokens[at + 1..size]
    }

    rest = rest.strip_prefix(key_in(token, reading)) else return 0
    if rest.is_empty() { return at + 1 }
  }

  0
}
