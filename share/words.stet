// Splitting text into words, so that names and titles can be compared.
import text_search
import unicode

// Returns the words in lower case, without accents, punctuation or symbols.
pub fn words(text: Str) -> List<Text> {
  var spaced = ""
  for char in text.chars {
    if not is_in_word(char) {
      spaced.push(' ')
    } else if may_be_a_whole_word(char) {
      spaced.add(" {char} ")
    } else {
      spaced.push_char(char)
    }
  }

  text_search.fold(spaced).words().list().map(word => Text(word))
}

pub fn is_in_word(char: Char) -> Bool {
  unicode.is_word_char(char) and not unicode.is_default_ignorable(char)
}

// These scripts put no space after a name.
fn may_be_a_whole_word(char: Char) -> Bool {
  unicode.script(char) is :han | :hiragana | :katakana | :hangul | :thai | :lao | :khmer | :myanmar
}
