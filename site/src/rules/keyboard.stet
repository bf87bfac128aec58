// Makes sense of a key on any layout of keyboard, with Shift or without.
import unicode

// Returns the plain press, with no Shift, that this one counts as, or none if it's the browser's.
pub fn meant(press: KeyEvent) -> KeyEvent? {
  if press.ctrl or press.meta or press.alt or (press.shift and press.key == "Escape") {
    return none
  }

  KeyEvent { ..press, key: key_meant(press.key, press.code, is_shifted: press.shift), shift: false }
}

// Takes the browser's names for what a key types and for its place, and returns what it counts as.
fn key_meant(typed: Str, place: Str, is_shifted: Bool = false) -> Text {
  if place.strip_prefix("Digit") is some(digit) and "1" <= digit <= "8" { return digit }
  if place.strip_prefix("Key") is some(letter)
      and (is_of_another_alphabet(typed) or (is_shifted and hides_a_letter(typed, place))) {
    return letter.lower_ascii()
  }

  typed
}

// This takes in the vowel signs of alphabets such as Hindi's, which Unicode doesn't call letters.
// Digits and punctuation are `common` to all.
fn is_of_another_alphabet(typed: Str) -> Bool {
  for char in typed.chars { return unicode.script(char) is not :latin | :common }
  false
}

// With Shift, some layouts type a sign or nothing on a letter's key, as a Mac's Arabic types « in
// S's place. But Dvorak's comma and full stop, in the places of W and E, have no letter under them.
fn hides_a_letter(typed: Str, place: Str) -> Bool {
  if place is "KeyW" | "KeyE" and typed is "<" | ">" | ";" | ":" { return false }
  typed == "Unidentified" or typed.chars.all(char => unicode.script(char) == :common)
}
