// Makes sense of a key on any layout of keyboard.
import unicode

// Takes the browser's names for what a key types and for its place, and returns what it counts as.
pub fn meant(typed: Str, place: Str) -> Text {
  if place.strip_prefix("Digit") is some(digit) and "1" <= digit <= "8" { return digit }
  if place.strip_prefix("Key") is some(letter) and is_of_another_alphabet(typed) {
    return letter.lower_ascii()
  }

  typed
}

// This takes in the vowel signs of alphabets such as Hindi's, which Unicode doesn't call letters.
// Digits and punctuation are `common` to all.
fn is_of_another_alphabet(typed: Str) -> Bool {
  for char in typed.chars { return unicode.script(char) is not :latin | :common }
  false
}
