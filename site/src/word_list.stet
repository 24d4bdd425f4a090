// Lets a long list of words or signs be written as one text, with white space between them.
pub fn word_list(words: Str) -> List<Text> { words.words().list().map(word => "{word}") }
