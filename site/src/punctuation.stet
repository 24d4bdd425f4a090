// The kinds of punctuation that sentences, notes and terms share.
import ./markers { is_bullet }
import ./tokens { Token }

pub const stops = ".!?".char_list()
pub const pauses = ",;:".char_list()
pub const emphasis = "*_".char_list()
pub const daggers = "†‡".char_list()
const closers = `"')]»」`.char_list()

// A token is looked up by its key, so a sign's curly and wide forms count too.
pub fn as_keys(signs: [Char]) -> List<Text> { signs.map(sign => "{sign}") }

const closer_keys = as_keys(closers)

// A closing quote or bracket, which stays with the sentence that it follows.
pub fn is_closer(token: Token) -> Bool { closer_keys.has(token.key) }

const trimming_keys = as_keys(stops + pauses + closers + emphasis + daggers)

// What a drag may pick up at the ends of a term. Some of these can be marks too, but the two answer
// different questions. A mark is judged by what's around it, and is passed over anywhere in an
// answer. A trimming is judged by itself, and comes off only the ends. So the star of "A*" is no
// mark but is trimmed, and a comma is trimmed though it still counts between two words.
pub fn is_trimming(token: Token) -> Bool {
  claim token.kind != :word or not result

  token.kind == :space
    or (token.kind == :symbol
      and (trimming_keys.has(token.key) or token.text.char_list().all(is_bullet)))
}
