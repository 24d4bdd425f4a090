// Decides which words would give an answer away.
import unicode
import ./sentences { without_footnote }
import ./tokens { Token, text_of }
import ./words { key_of }

// An answer of this many characters is hidden even inside a longer word, as "cell" is in
// "multicellular". Doing that for a shorter one, such as "ion", would hide half of its card.
const long_answer = 4

// The wording of one highlight. Its first `core_size` tokens are enough to give it away.
pub type Answer { pub readonly tokens: List<Token>, core_size: Size, key: Text, is_long: Bool }
  claim @core_size <= @tokens.size

pub fn Answer.new(tokens: [Token]) -> Answer {
  claim result.tokens == tokens

  core = core_of(tokens)
  key = core.map(token => token.key).join("")
  Answer { tokens, core_size: core.size, is_long: key.char_count() >= long_answer, key }
}

// A highlight may take in a footnote number, but "dominance" still gives "dominance.2" away.
fn core_of(tokens: [Token]) -> [Token] {
  said = without_footnote(tokens)
  if said.size == tokens.size { return tokens }
  last_word = said.find_last_where(token => token.kind == :word) else return tokens
  tokens[..=last_word]
}

pub fn Answer.text(self) -> Text { text_of(@tokens) }

// Whether the answer stands word for word in these tokens, beginning at this one.
pub spec fn Answer.stands_at(self, tokens: [Token], at: Int) -> Bool {
  @tokens.size > 0
    and 0 <= at <= tokens.size - @tokens.size
    and every i in 0..@tokens.size { tokens[at + i].key == @tokens[i].key }
}

// How many tokens, beginning at this one, would give the answer away. It's 0 if none would.
pub fn Answer.giveaway_at(self, tokens: [Token], at: Size) -> Size {
  require at < tokens.size
  claim at + result <= tokens.size
  claim if @stands_at(tokens, at) { result >= @tokens.size }

  echoed = if not @is_echoed_at(tokens, at, @core_size) {
    0
  } else if @is_echoed_at(tokens, at, @tokens.size) {
    @tokens.size
  } else {
    @core_size
  }

  max(echoed, count_spelling(tokens[at..], @key, @is_long))
}

// Whether the tokens from this one on echo the answer's first `size` tokens.
fn Answer.is_echoed_at(self, tokens: [Token], at: Size, size: Size) -> Bool {
  at + size <= tokens.size and every i in 0..size { echoes(tokens[at + i], @tokens[i], @is_long) }
}

// Whether a word is a part of the answer, or some form of that part.
fn echoes(word: Token, part: Token, is_long: Bool) -> Bool {
  claim if word.key == part.key { result }

  if word.key == part.key { return true }
  if word.kind != :word or part.kind != :word { return false }
  if part.key.strip_prefix(word.key) is some(ending) {
    return ending == "'s" or (ending == "s" and is_long)
  }

  word.key.contains(part.key) and (is_long or stands_out_in(word, part))
}

// Whether a reader would notice a short answer inside a longer word.
fn stands_out_in(word: Token, part: Token) -> Bool {
  ending = word.key.strip_prefix(part.key) else ""
  is_stem = ending != "" and part.key.char_count() == long_answer - 1  // "ion" in "ionic"
  is_number = part.key.to_int() is not none and ending.get(0) is some('a'..='z')  // "14" in "14th"
  is_acronym = part.text.char_list().count(unicode.is_upper) > 1 and word.text.contains(part.text)
  halves = unicode.split_where(word.text, c => not unicode.is_word_char(c))  // "war" in "post-war"
  is_stem or is_number or is_acronym or halves.any(half => key_of(half) == part.key)
}

// How many of the first tokens spell this key between them, or 0 if they don't. This finds an
// answer that's spaced another way, as "Estates General" is for "Estates-General".
fn count_spelling(tokens: [Token], key: Str, is_long: Bool) -> Size {
  claim result <= tokens.size

  first = tokens.first() else return 0
  if first.key.is_empty() { return 0 }
  if is_long and first.key.contains(key) { return 1 }

  var rest = key
  for at, token in tokens {
    rest = rest.strip_prefix(token.key) else return 0
    if rest.is_empty() { return at + 1 }
  }

  0
}
