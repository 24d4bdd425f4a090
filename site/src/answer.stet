// Decides which words would give an answer away.
import ./forms { Forms }
import ./notes { find_possible_footnote_stop }
import ./phrase { Phrase }
import ./search { Search, said }
import ./term { term_of, without_marks }
import ./tokenizer { tokenize }
import ./tokens { Token, chars_of, spelling, text_of }

// The wording of one highlight, with the searches for its repeats.
pub type Answer { pub readonly tokens: List<Token>, forms: Forms, searches: List<Search> }
  claim @searches.has(:word_for_word(@tokens, :as_written))

pub fn Answer.new(tokens: [Token], opens_item: Bool = false) -> Answer {
  claim result.tokens == tokens
  claim result.is_made_from(
    term_of(tokens, opens_item: opens_item),
    term_of(without_marks(tokens), opens_item: opens_item),
  )

  term = term_of(tokens, opens_item: opens_item)
  unmarked = term_of(without_marks(tokens), opens_item: opens_item).list()
  words = unmarked.filter(token => not token.is_silent())
  key = joined_keys(words)
  forms = Forms(tokens, key, unmarked.any(token => token.kind == :space))

  // The whole highlight, so that "**Mitosis**" is hidden stars and all.
  var searches: List<Search> = [:word_for_word(tokens, :as_written)]

  // Most repeats are found past any marks. "ion pump" is in "ions[3] pump", and "pH7" is spelled
  // by "**pH** 7".
  searches.push(:word_for_word(words, :past_marks))
  searches.push(:spelled(key, :past_marks))

  // A sign may be a mark in just one of an answer and its repeat, and then those two miss it. The
  // "²" is a power in "m² plot" but a note in "sq-m² plots", and "sin2 x" is spelled by "sin² x".
  searches.push_unique(:word_for_word(term, :as_written))
  searches.push(:spelled(joined_keys(term), :as_written))

  if forms.is_long {
    // "cell wall" for "cell-walls", which has both another break and another ending.
    searches.push(:phrase(Phrase(unmarked, forms.short_words)))

    // "config.2" for "Fig.2".
    searches.push_unique(:word_for_word(as_in_longer_word(term, forms), :as_written))
  }

  Answer { tokens, forms, searches }
}

// The answer has just the searches that its term calls for, with and without its marks.
spec fn Answer.is_made_from(self, term: [Token], unmarked: [Token]) -> Bool {
  words = said(unmarked)
  @forms == Forms(@tokens, joined_keys(words), unmarked.any(token => token.kind == :space))
    and every search: Search {
      @searches.has(search) == match search {
        :word_for_word(parts, :as_written) => parts == @tokens
          or parts == term
          or (@forms.is_long and parts == as_in_longer_word(term, @forms))
        :word_for_word(parts, :past_marks) => parts == words
        :spelled(key, :as_written) => key.bytes == spelling(term)
        :spelled(key, :past_marks) => key.bytes == spelling(words)
        :phrase(phrase) => @forms.is_long and phrase == Phrase(unmarked, @forms.short_words)
      }
    }
}

fn joined_keys(tokens: [Token]) -> Text {
  claim result.bytes == spelling(tokens)

  var key = ""
  for token in tokens { key.add(token.key) }
  key
}

// How the term is cut into tokens where it ends a longer word. An abbreviation keeps the digits
// after its period, so "Fig.2" is one token. With more letters in front, as in "config.2", it's no
// abbreviation, and the same digits are a footnote number.
fn as_in_longer_word(term: [Token], forms: Forms) -> List<Token> {
  claim chars_of(result) == chars_of(term)

  chars = term.first()?.text.char_list() else return []
  if forms.short_words.has(term[0]) { return term }
  stop = find_possible_footnote_stop(chars) else return term
  tokenize(Text.from_chars(chars[..stop])) + tokenize(Text.from_chars(chars[stop..])) + term[1..]
}

pub fn Answer.text(self) -> Text { text_of(@tokens) }

// Whether the answer stands word for word in these tokens, beginning at this one.
pub spec fn Answer.stands_at(self, tokens: [Token], at: Int) -> Bool {
  @tokens.size > 0
    and 0 <= at <= tokens.size - @tokens.size
    and every i in 0..@tokens.size { tokens[at + i].key == @tokens[i].key }
}

// These words would give the answer away. That's the one reason for a card to hide them.
pub spec fn Answer.is_given_away_by(self, words: [Token]) -> Bool {
  opaque

  any search in @searches { search.finds(words, @forms) }
}

// How many tokens, beginning at this one, would give the answer away. It's 0 if none would.
pub fn Answer.giveaway_at(self, tokens: [Token], at: Size) -> Size {
  require at < tokens.size
  claim at + result <= tokens.size
  claim if @stands_at(tokens, at) { result >= @tokens.size }
  claim result == 0 or @is_given_away_by(tokens[at..at + result])
  claim result > 0 or every end in at + 1..=tokens.size { not @is_given_away_by(tokens[at..end]) }

  rest = tokens[at..]
  var longest: Size = 0
  for done, search in @searches {
    invariant if @stands_at(tokens, at)
        and @searches[..done].has(:word_for_word(@tokens, :as_written)) {
      longest >= @tokens.size
    }

    longest = max(longest, search.count_in(rest, @forms))
  }

  longest
}
