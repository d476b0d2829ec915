// Telling text that can be seen from text that only looks blank.
import unicode

// Returns false for text that has only spaces, and characters that Unicode ignores by default.
pub fn is_visible(text: Str) -> Bool {
  for char in text.chars {
    if not char.is_space() and not unicode.is_default_ignorable(char) { return true }
  }

  false
}
