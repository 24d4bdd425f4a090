// Decides which words would give an answer away.
import unicode
import ./phrase { Phrase }
import ./term { is_term_of, term_of, without_marks }
import ./tokenizer { tokenize }
import ./tokens { Token, chars_of, spelling, text_of }
import ./words { key_of }

// An answer of this many characters is hidden even inside a longer word, as "cell" is in
// "multicellular". Doing that for a shorter one, such as "ion", would hide half of its card.
const long_answer = 4

// The wording of one highlight. Its `term` is enough to give it away. So are its `words`, which are
// what's read of the term that it would have without its marks. If those are several, each of its
// `short_words` is looked for as a short answer is, or else "B cells" would hide "blood cells".
pub type Answer {
  pub readonly tokens: List<Token>,
  term: List<Token>,
  embedded_term: List<Token>,
  words: List<Token>,
  phrase: Phrase,
  key: Text,
  words_key: Text,
  is_long: Bool,
  short_words: List<Token>,
}
  claim @key.bytes == spelling(@term) and @words_key.bytes == spelling(@words)
  claim chars_of(@embedded_term) == chars_of(@term)
  claim @is_long == (@words_key.char_count() >= 4)

pub fn Answer.new(tokens: [Token], opens_item: Bool = false) -> Answer {
  claim result.tokens == tokens and is_term_of(result.term, tokens, opens_item)
  spec bare = term_of(without_marks(tokens), opens_item: opens_item)
  claim result.words == said(bare) and result.phrase == Phrase(bare, result.short_words)
  claim every token in tokens {
    result.short_words.has(token)
      == (bare.any(it => it.kind == :space) and token.key.char_count() <= 3)
  }

  term = term_of(tokens, opens_item: opens_item)
  unmarked = term_of(without_marks(tokens), opens_item: opens_item).list()
  words = unmarked.filter(token => not token.is_silent())
  words_key = joined_keys(words)
  has_several = unmarked.any(token => token.kind == :space)
  short_words = tokens.filter(token => has_several and token.key.char_count() < long_answer)
  Answer {
    tokens,
    term,
    embedded_term: embedded(term, short_words),
    words,
    phrase: Phrase(unmarked, short_words),
    key: joined_keys(term),
    words_key,
    is_long: words_key.char_count() >= long_answer,
    short_words,
  }
}

spec fn said(tokens: [Token]) -> [Token] { tokens.filter(token => not token.is_silent()) }

fn joined_keys(tokens: [Token]) -> Text {
  claim result.bytes == spelling(tokens)

  var key = ""
  for token in tokens { key.add(token.key) }
  key
}

// The tokens that a term has at the end of a longer word. "Fig.2" is one, but "config.2" is three.
fn embedded(term: [Token], short_words: [Token]) -> List<Token> {
  claim chars_of(result) == chars_of(term)

  chars = term.first()?.text.char_list() else return []
  if short_words.has(term[0]) { return term }
  for at in 1..chars.size - 1 {
    if chars[at] == '.' and chars[at + 1].is_digit() and not chars[at - 1].is_digit() {
      (word, note) = (Text.from_chars(chars[..at]), Text.from_chars(chars[at..]))
      return tokenize(word) + tokenize(note) + term[1..]
    }
  }

  term
}

pub fn Answer.text(self) -> Text { text_of(@tokens) }

// Whether the answer stands word for word in these tokens, beginning at this one.
pub spec fn Answer.stands_at(self, tokens: [Token], at: Int) -> Bool {
  @tokens.size > 0
    and 0 <= at <= tokens.size - @tokens.size
    and every i in 0..@tokens.size { tokens[at + i].key == @tokens[i].key }
}

// These words would give the answer away. That's the one reason for a card to hide them.
pub spec fn Answer.is_given_away_by(self, words: [Token]) -> Bool {
  opaque

  @is_word_for_word(words, @tokens)
    or @is_word_for_word(words, @term)
    or spells(words, @key, @is_long, false)
    or @is_word_for_word_past_marks(words, @words)
    or spells(words, @words_key, @is_long, true)
    or (@is_long and (@is_word_for_word(words, @embedded_term) or @phrase.runs_through(words)))
}

spec fn Answer.is_word_for_word(self, words: [Token], parts: [Token]) -> Bool {
  words.size == parts.size and every i, word in words { @is_form_of(word, parts[i]) }
}

// The run begins and ends with a word, so that it hides no more than it has to.
spec fn Answer.is_word_for_word_past_marks(self, run: [Token], parts: [Token]) -> Bool {
  run.size > 0
    and not run[0].is_silent()
    and not run[run.size - 1].is_silent()
    and @is_word_for_word(said(run), parts)
}

// The word is this part of an answer, or its singular, or a longer word in which it can be seen.
spec fn Answer.is_form_of(self, word: Token, part: Token) -> Bool {
  is_singular = part.key == "{word.key}'s" or (@is_long and part.key == "{word.key}s")
  is_longer =
    word.key.contains(part.key) and (@is_found_anywhere(part) or stands_out_in(word, part))
  word.key == part.key or (word.kind == :word and part.kind == :word and (is_singular or is_longer))
}

// The words have this key, however they're spaced, or they're one word with a long key inside it.
spec fn spells(words: [Token], key: Str, is_long: Bool, skips_marks: Bool) -> Bool {
  words.first() is some(first)
    and key_in(first, skips_marks) != ""
    and (keys_in(words, skips_marks) == key.bytes
      or (is_long and words.size == 1 and first.key.contains(key)))
}

fn key_in(token: Token, skips_marks: Bool) -> Str {
  if skips_marks and token.is_silent() { "" } else { token.key }
}

spec fn keys_in(tokens: [Token], skips_marks: Bool) -> [u8] {
  tokens.flat_map(token => key_in(token, skips_marks).bytes)
}

// How many tokens, beginning at this one, would give the answer away. It's 0 if none would.
pub fn Answer.giveaway_at(self, tokens: [Token], at: Size) -> Size {
  require at < tokens.size
  claim at + result <= tokens.size
  claim if @stands_at(tokens, at) { result >= @tokens.size }
  claim result == 0 or @is_given_away_by(tokens[at..at + result])
  claim result > 0 or every end in at + 1..=tokens.size { not @is_given_away_by(tokens[at..end]) }

  rest = tokens[at..]
  echoed = max(@count_echoing(rest, @tokens), @count_echoing(rest, @term))
  as_written = max(echoed, count_spelling(rest, @key, @is_long, false))
  past_marks =
    max(@count_echoing_past_marks(rest, @words), count_spelling(rest, @words_key, @is_long, true))

  plain = max(as_written, past_marks)
  if not @is_long { return plain }
  max(plain, max(@count_echoing(rest, @embedded_term), @phrase.count_in(rest)))
}

// How many of the first tokens echo these parts of an answer, one for one, or 0 if they don't.
fn Answer.count_echoing(self, tokens: [Token], parts: [Token]) -> Size {
  claim result
    == if parts.size <= tokens.size and @is_word_for_word(tokens[..parts.size], parts) {
      parts.size
    } else {
      0
    }

  is_echo = parts.size <= tokens.size and every i, part in parts { @echoes(tokens[i], part) }
  if is_echo { parts.size } else { 0 }
}

// The same, though any marks or white space may come between them.
fn Answer.count_echoing_past_marks(self, tokens: [Token], parts: [Token]) -> Size {
  require tokens.size > 0
  claim result <= tokens.size
  claim result == 0 or @is_word_for_word_past_marks(tokens[..result], parts)
  claim result > 0
    or every size in 1..=tokens.size { not @is_word_for_word_past_marks(tokens[..size], parts) }

  if parts.is_empty() or tokens[0].is_silent() { return 0 }
  var done = 0
  for at, token in tokens {
    invariant 0 <= done < parts.size and @is_word_for_word(said(tokens[..at]), parts[..done])
    invariant every size in 0..=at { said(tokens[..size]).size <= done }

    if token.is_silent() { continue }
    prove every size in at + 1..=tokens.size { said(tokens[..size]).get(done) == token }

    prove said(tokens[..at + 1]) == said(tokens[..at]) + [token]
    if not @echoes(token, parts[done]) { return 0 }
    done += 1
    if done == parts.size { return at + 1 }
  }

  0
}

// Whether a word is a part of the answer, or some form of that part.
fn Answer.echoes(self, word: Token, part: Token) -> Bool {
  claim if word.key == part.key { result }
  claim result == @is_form_of(word, part)

  if word.key == part.key { return true }
  if word.kind != :word or part.kind != :word { return false }
  if part.key.strip_prefix(word.key) is some(ending) {
    return ending == "'s" or (ending == "s" and @is_long)
  }

  word.key.contains(part.key) and (@is_found_anywhere(part) or stands_out_in(word, part))
}

fn Answer.is_found_anywhere(self, part: Token) -> Bool { @is_long and not @short_words.has(part) }

// Whether a reader would notice a short answer inside a longer word.
pub fn stands_out_in(word: Token, part: Token) -> Bool {
  ending = word.key.strip_prefix(part.key) else ""
  is_stem = ending != "" and part.key.char_count() == long_answer - 1  // "ion" in "ionic"
  is_acronym = part.text.char_list().count(unicode.is_upper) > 1 and word.text.contains(part.text)
  is_stem or is_acronym or is_set_off_in(word, part.key)
}

// Whether the key is some whole segments of the word, as in "post-war", "50Hz" or "7.3-7.4".
fn is_set_off_in(word: Token, key: Str) -> Bool {
  chars = word.text.char_list()
  var seams: List<Int> = [0], size = 0, from = 0
  for to in 1..=chars.size {
    if to < chars.size and not is_seam(chars[to - 1], chars[to]) { continue }
    size += key_of(Text.from_chars(chars[from..to])).size
    seams.push(size)
    from = to
  }

  any at in 0..word.key.size {
    word.key.bytes[at..].starts_with(key) and seams.has(at) and seams.has(at + key.size)
  }
}

fn is_seam(before: Char, after: Char) -> Bool {
  not (unicode.is_word_char(before) and unicode.is_word_char(after))
    or before.is_digit() != after.is_digit()
    or (unicode.is_lower(before) and unicode.is_upper(after))
}

// How many of the first tokens spell this key between them, or 0 if they don't. This finds an
// answer that's spaced another way, as "Estates General" is for "Estates-General".
fn count_spelling(tokens: [Token], key: Str, is_long: Bool, skips_marks: Bool) -> Size {
  claim result <= tokens.size
  claim result == 0 or spells(tokens[..result], key, is_long, skips_marks)
  claim result > 0
    or every size in 1..=tokens.size { not spells(tokens[..size], key, is_long, skips_marks) }

  first = tokens.first() else return 0
  if key_in(first, skips_marks).is_empty() { return 0 }
  if is_long and first.key.contains(key) { return 1 }

  var rest = key
  for at, token in tokens {
    invariant keys_in(tokens[..at], skips_marks) + rest.bytes == key.bytes
    invariant rest != "" or at == 0

    prove every size in at + 1..=tokens.size {
      if keys_in(tokens[..size], skips_marks) == key.bytes {
        rest.starts_with(key_in(token, skips_marks))
      }
    } by {
      prove tokens[..size] == tokens[..at] + [token] + tokens[at + 1..size]
    }

    rest = rest.strip_prefix(key_in(token, skips_marks)) else return 0
    if rest.is_empty() { return at + 1 }
  }

  0
}
