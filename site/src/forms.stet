// Decides whether a word is a form of one of an answer's words, such as its singular or a longer
// word that it can be seen in.
import unicode
import ./tokens { Token }
import ./words { key_of }

// An answer of this many characters is hidden even inside a longer word, as "cell" is in
// "multicellular". Doing that for a shorter one, such as "ion", would hide half of its card.
const long_answer = 4

// Which forms count for one answer. If it has several words, each of its `short_words` is looked
// for as a short answer is, or else "B cells" would hide "blood cells".
pub type Forms { pub readonly is_long: Bool, pub readonly short_words: List<Token> }

// `key` is the answer's wording without its marks.
pub fn Forms.new(highlight: [Token], key: Str, has_several_words: Bool) -> Forms {
  claim result.is_long == (key.char_count() >= 4)
  claim every token in highlight {
    result.short_words.has(token) == (has_several_words and token.key.char_count() <= 3)
  }

  Forms {
    is_long: key.char_count() >= long_answer,
    short_words: highlight.filter(
      token => has_several_words and token.key.char_count() < long_answer
    ),
  }
}

// The word is this part of an answer, or its singular, or a longer word in which it can be seen.
pub spec fn Forms.is_form_of(self, word: Token, part: Token) -> Bool {
  is_singular = part.key == "{word.key}'s" or (@is_long and part.key == "{word.key}s")
  is_longer =
    word.key.contains(part.key) and (@is_found_anywhere(part) or stands_out_in(word, part))
  word.key == part.key or (word.kind == :word and part.kind == :word and (is_singular or is_longer))
}

// Whether a word is a part of the answer, or some form of that part.
pub fn Forms.echoes(self, word: Token, part: Token) -> Bool {
  claim if word.key == part.key { result }
  claim result == @is_form_of(word, part)

  if word.key == part.key { return true }
  if word.kind != :word or part.kind != :word { return false }
  if part.key.strip_prefix(word.key) is some(ending) {
    return ending == "'s" or (ending == "s" and @is_long)
  }

  word.key.contains(part.key) and (@is_found_anywhere(part) or stands_out_in(word, part))
}

fn Forms.is_found_anywhere(self, part: Token) -> Bool { @is_long and not @short_words.has(part) }

// Whether a reader would notice a short answer inside a longer word.
pub fn stands_out_in(word: Token, part: Token) -> Bool {
  ending = word.key.strip_prefix(part.key) else ""
  is_stem = ending != "" and part.key.char_count() == long_answer - 1  // "ion" in "ionic"
  is_acronym = part.text.char_list().count(unicode.is_upper) > 1 and word.text.contains(part.text)
  is_stem or is_acronym or is_set_off_in(word, part.key)
}

// Whether the key is some whole segments of the word, as in "post-war", "50Hz" or "7.3-7.4".
fn is_set_off_in(word: Token, key: Str) -> Bool {
  chars = word.text.char_list()
  var seams: List<Int> = [0], size = 0, from = 0
  for to in 1..=chars.size {
    if to < chars.size and not is_seam(chars[to - 1], chars[to]) { continue }
    size += key_of(Text.from_chars(chars[from..to])).size
    seams.push(size)
    from = to
  }

  any at in 0..word.key.size {
    word.key.bytes[at..].starts_with(key) and seams.has(at) and seams.has(at + key.size)
  }
}

fn is_seam(before: Char, after: Char) -> Bool {
  not (unicode.is_word_char(before) and unicode.is_word_char(after))
    or before.is_digit() != after.is_digit()
    or (unicode.is_lower(before) and unicode.is_upper(after))
}
