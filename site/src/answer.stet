// Decides which words would give an answer away.
import unicode
import ./sentences { without_footnote }
import ./tokens { Token, spelling, text_of }
import ./words { key_of }

// An answer of this many characters is hidden even inside a longer word, as "cell" is in
// "multicellular". Doing that for a shorter one, such as "ion", would hide half of its card.
const long_answer = 4

// The wording of one highlight. Its first `core_size` tokens are enough to give it away.
pub type Answer { pub readonly tokens: List<Token>, core_size: Size, key: Text, is_long: Bool }
  claim @core_size <= @tokens.size
  claim @key.bytes == spelling(@tokens[..@core_size])
  claim @is_long == (@key.char_count() >= 4)

pub fn Answer.new(tokens: [Token]) -> Answer {
  claim result.tokens == tokens and is_core_size(tokens, result.core_size)

  core = core_of(tokens)
  key = core.map(token => token.key).join("")
  Answer { tokens, core_size: core.size, is_long: key.char_count() >= long_answer, key }
}

// A highlight may take in a footnote number, but "dominance" still gives "dominance.2" away.
fn core_of(tokens: [Token]) -> [Token] {
  claim result.is_prefix_of(tokens) and is_core_size(tokens, result.size)

  said = without_footnote(tokens)
  if said.size == tokens.size { return tokens }
  last_word = said.find_last_where(token => token.kind == :word) else return tokens
  tokens[..=last_word]
}

// The core leaves out nothing but a footnote number, and the punctuation before that.
spec fn is_core_size(tokens: [Token], size: Int) -> Bool {
  said = without_footnote(tokens)
  if said.size == tokens.size { return size == tokens.size }
  every at, token in said { token.kind != :word or at < size }
}

pub fn Answer.text(self) -> Text { text_of(@tokens) }

// Whether the answer stands word for word in these tokens, beginning at this one.
pub spec fn Answer.stands_at(self, tokens: [Token], at: Int) -> Bool {
  @tokens.size > 0
    and 0 <= at <= tokens.size - @tokens.size
    and every i in 0..@tokens.size { tokens[at + i].key == @tokens[i].key }
}

// These words would give the answer away. That's the one reason for a card to hide them.
pub spec fn Answer.is_given_away_by(self, words: [Token]) -> Bool {
  opaque

  is_word_for_word = (words.size == @tokens.size or words.size == @core_size)
    and every i, word in words { is_form_of(word, @tokens[i], @is_long) }
  is_word_for_word or spells(words, @key, @is_long)
}

// The word is this part of an answer, or its singular, or a longer word in which it can be seen.
spec fn is_form_of(word: Token, part: Token, is_long: Bool) -> Bool {
  is_singular = part.key == "{word.key}'s" or (is_long and part.key == "{word.key}s")
  is_longer = word.key.contains(part.key) and (is_long or stands_out_in(word, part))
  word.key == part.key or (word.kind == :word and part.kind == :word and (is_singular or is_longer))
}

// The words have this key, however they're spaced, or they're one word with a long key inside it.
spec fn spells(words: [Token], key: Str, is_long: Bool) -> Bool {
  words.first() is some(first)
    and first.key != ""
    and (spelling(words) == key.bytes or (is_long and words.size == 1 and first.key.contains(key)))
}

// How many tokens, beginning at this one, would give the answer away. It's 0 if none would.
pub fn Answer.giveaway_at(self, tokens: [Token], at: Size) -> Size {
  require at < tokens.size
  claim at + result <= tokens.size
  claim if @stands_at(tokens, at) { result >= @tokens.size }
  claim result == 0 or @is_given_away_by(tokens[at..at + result])
  claim result > 0 or every end in at + 1..=tokens.size { not @is_given_away_by(tokens[at..end]) }

  echoed = if not @is_echoed_at(tokens, at, @core_size) {
    0
  } else if @is_echoed_at(tokens, at, @tokens.size) {
    @tokens.size
  } else {
    @core_size
  }

  max(echoed, count_spelling(tokens[at..], @key, @is_long))
}

// Whether the tokens from this one on echo the answer's first `size` tokens.
fn Answer.is_echoed_at(self, tokens: [Token], at: Size, size: Size) -> Bool {
  proved require size <= @tokens.size
  claim result
    == (at + size <= tokens.size
      and every i, word in tokens[at..at + size] { is_form_of(word, @tokens[i], @is_long) })

  at + size <= tokens.size and every i in 0..size { echoes(tokens[at + i], @tokens[i], @is_long) }
}

// Whether a word is a part of the answer, or some form of that part.
fn echoes(word: Token, part: Token, is_long: Bool) -> Bool {
  claim if word.key == part.key { result }
  claim result == is_form_of(word, part, is_long)

  if word.key == part.key { return true }
  if word.kind != :word or part.kind != :word { return false }
  if part.key.strip_prefix(word.key) is some(ending) {
    return ending == "'s" or (ending == "s" and is_long)
  }

  word.key.contains(part.key) and (is_long or stands_out_in(word, part))
}

// Whether a reader would notice a short answer inside a longer word.
fn stands_out_in(word: Token, part: Token) -> Bool {
  ending = word.key.strip_prefix(part.key) else ""
  is_stem = ending != "" and part.key.char_count() == long_answer - 1  // "ion" in "ionic"
  is_number = part.key.to_int() is not none and ending.get(0) is some('a'..='z')  // "14" in "14th"
  is_acronym = part.text.char_list().count(unicode.is_upper) > 1 and word.text.contains(part.text)
  halves = unicode.split_where(word.text, c => not unicode.is_word_char(c))  // "war" in "post-war"
  is_stem or is_number or is_acronym or halves.any(half => key_of(half) == part.key)
}

// How many of the first tokens spell this key between them, or 0 if they don't. This finds an
// answer that's spaced another way, as "Estates General" is for "Estates-General".
fn count_spelling(tokens: [Token], key: Str, is_long: Bool) -> Size {
  claim result <= tokens.size
  claim result == 0 or spells(tokens[..result], key, is_long)
  claim result > 0 or every size in 1..=tokens.size { not spells(tokens[..size], key, is_long) }

  first = tokens.first() else return 0
  if first.key.is_empty() { return 0 }
  if is_long and first.key.contains(key) { return 1 }

  var rest = key
  for at, token in tokens {
    invariant spelling(tokens[..at]) + rest.bytes == key.bytes
    invariant rest != "" or at == 0

    prove every size in at + 1..=tokens.size {
      if spelling(tokens[..size]) == key.bytes { rest.starts_with(token.key) }
    } by {
      prove tokens[..size] == tokens[..at] + [token] + tokens[at + 1..size]
    }

    rest = rest.strip_prefix(token.key) else return 0
    if rest.is_empty() { return at + 1 }
  }

  0
}
