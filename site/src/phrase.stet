// Finds an answer of several words, whichever of a hyphen, a dash or a space is between them, and
// though the last is lengthened or has lost its "s". So "cell walls" gives away "cell-wall".
import ./forms { stands_out_in }
import ./tokens { Token }
import ./words { is_dash, key_of }

// `breaks` are the places in `key` where one word ends and another begins. `plain_key` is the key
// without the last word's "s", if it has one to lose. `short_end` is the last word, if it's short.
pub type Phrase { key: Text, plain_key: Text, breaks: Set<Int>, short_end: Token? }
  claim @key == @plain_key or @key == "{@plain_key}s" or @key == "{@plain_key}'s"
  claim every at in @breaks { 0 < at < @plain_key.size }

// A page may turn in the middle of a phrase, and its number is no part of that. Nor is a mark.
fn read_as(token: Token) -> Str {
  if token.is_page_number or token.is_mark { "" } else { token.key }
}

spec fn reading(tokens: [Token]) -> [u8] { tokens.flat_map(token => read_as(token).bytes) }

pub fn Phrase.new(term: [Token], short_words: [Token]) -> Phrase {
  claim result.key.bytes == reading(term)
  claim result.short_end
    == if term.last() is some(last) and short_words.has(last) { some(last) } else { none }

  var key = "", breaks = List<Int>()
  for token in term {
    breaks += breaks_in(token).map(at => key.size + at)
    key.add(read_as(token))
  }

  breaks.retain(at => 0 < at < key.size)
  stem = key.strip_suffix("'s") else key.trim_suffix("s")
  keeps_last_word = breaks.all(at => at < stem.size)  // "protein S" doesn't.
  Phrase {
    plain_key: if keeps_last_word { stem } else { key },
    key,
    breaks: Set.of(breaks),
    short_end: term.last_items(1).first_where(last => short_words.has(last)),
  }
}

// Whether the phrase may end inside this word, which comes after `done` bytes of its key. So
// "vitamin C" doesn't end in "cures", though it does in "vitamin-cures".
fn Phrase.may_end_inside(self, word: Token, done: Int) -> Bool {
  last = @short_end else return true
  done < @key.size - last.key.size or stands_out_in(word, last)
}

// The places in a word's key where it begins, has a hyphen or ends.
fn breaks_in(word: Token) -> List<Size> {
  var breaks: List<Size> = [0]
  if word.is_mark { return breaks }
  var before = ""
  for c in word.text.chars {
    if is_dash(c) { breaks.push(key_of(before).size) }
    before.push_char(c)
  }

  breaks.push(read_as(word).size)
  breaks
}

// The phrase begins with the first of these words, or after a hyphen in it, and ends in the last.
pub spec fn Phrase.runs_through(self, words: [Token]) -> Bool {
  opaque

  @breaks.size > 0
    and words.size > 0
    and any start in breaks_in(words[0]) { @runs_from(start, words) }
}

// The words are divided only where the phrase is. They spell it and perhaps more, or else they
// spell its plain form, and then end or have a hyphen.
spec fn Phrase.runs_from(self, start: Size, words: [Token]) -> Bool {
  opaque

  last = words.last() else return false
  before_last = reading(words[..words.size - 1]).size
  (every size in 1..words.size { @breaks.has(reading(words[..size]).size - start) })
    and start <= reading(words).size
    and (@key.bytes == reading(words)[start..]
      or (@key.bytes.is_prefix_of(reading(words)[start..])
        and @may_end_inside(last, max(0, before_last - start)))
      or (@plain_key.bytes.is_prefix_of(reading(words)[start..])
        and any end in breaks_in(last) { before_last + end == start + @plain_key.size }))
}

// How many of the first tokens the phrase runs through, or 0 if it doesn't begin there.
pub fn Phrase.count_in(self, tokens: [Token]) -> Size {
  require tokens.size > 0
  claim result <= tokens.size
  claim result == 0 or @runs_through(tokens[..result])
  claim result > 0 or every size in 1..=tokens.size { not @runs_through(tokens[..size]) }

  if @breaks.size == 0 { return 0 }
  breaks_in(tokens[0]).map(start => @count_from(start, tokens)).max() else 0
}

fn Phrase.count_from(self, start: Size, tokens: [Token]) -> Size {
  claim result <= tokens.size
  claim result == 0 or @runs_from(start, tokens[..result])
  claim result > 0 or every size in 1..=tokens.size { not @runs_from(start, tokens[..size]) }

  var done: Size = 0
  for at, token in tokens {
    invariant done <= @plain_key.size
    invariant if at == 0 {
      done == 0
    } else {
      reading(tokens[..at]).size == start + done
        and reading(tokens[..at])[start..] == @key.bytes[..done]
    }

    invariant every size in 1..=at {
      @breaks.has(reading(tokens[..size]).size - start) and not @runs_from(start, tokens[..size])
    }

    from = if at == 0 { start } else { 0 }
    (word, rest) = (read_as(token).bytes[from..], @key.bytes[done..])
    is_plain = word.starts_with(@plain_key.bytes[done..])
      and breaks_in(token).any(end => done + end - from == @plain_key.size)
    is_whole = word == rest or (word.starts_with(rest) and @may_end_inside(token, done))
    if is_plain or is_whole { return at + 1 }
    if not (rest.starts_with(word) and @breaks.has(done + word.size)) { return 0 }
    done += word.size
  }

  0
}
