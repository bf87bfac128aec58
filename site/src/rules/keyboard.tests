const us_letters = "q w e r t a s d f g"

// What each layout types in the places of `us_letters`, and along the top row.
table Layout       | is_latin: Bool | letters: Str          | top_row: Str {
  american         | true           | "q w e r t a s d f g" | "1 2 3 4 5 6 7 8"
  shifted          | true           | "Q W E R T A S D F G" | "! @ # $ % ^ & *"
  french           | true           | "a z e r t q s d f g" | "& é \" ' ( - è _"
  bepo             | true           | "b é p o è a u i e ," | "\" « » ( ) @ + -"
  dvorak           | true           | "' , . p y a o e u i" | "% 7 5 3 1 9 0 2"
  turkish          | true           | "f g ğ ı o u i e a ü" | "1 2 3 4 5 6 7 8"
  vietnamese       | true           | "q w e r t a s d f g" | "ă â ê ô Dead Dead Dead Dead"
  russian          | false          | "й ц у к е ф ы в а п" | "1 2 3 4 5 6 7 8"
  russian_capitals | false          | "Й Ц У К Е Ф Ы В А П" | "! \" № ; % : ? *"
  persian          | false          | "ض ص ث ق ف ش س ی ب ل" | "۱ ۲ ۳ ۴ ۵ ۶ ۷ ۸"
  thai             | false          | "ๆ ไ ำ พ ะ ฟ ห ก ด เ" | "ๅ / - ภ ถ \u{e38} \u{e36} ค"
  hindi            | false          | "\u{94c} \u{948} \u{93e} \u{940} \u{942} \u{94b} \u{947} \u{94d} \u{93f} \u{941}" | "१ २ ३ ४ ५ ६ ७ ८"
}

test "a Latin key goes by what it types, and another alphabet's by its place" {
  layout = each(Layout.all)
  typed = layout.letters.split(' ').list()
  for i, letter in us_letters.split(' ').list() {
    expected = if layout.is_latin { typed[i] } else { letter }
    expect key_meant(typed[i], "Key{letter.upper_ascii()}") == expected
  }
}

test "the top row is 1 to 8, whatever it types" {
  for i, typed in each(Layout.all).top_row.split(' ').list() {
    expect key_meant(typed, "Digit{i + 1}") == "{i + 1}"
  }
}

test key_meant {
  "4", "Numpad4"         => "4"
  "ArrowLeft", "Numpad4" => "ArrowLeft"
  " ", "Space"           => " "
  "Escape", "CapsLock"   => "Escape"
  "Dead", "KeyE"         => "Dead"
  "ç", "Digit9"          => "ç"
  "х", "BracketLeft"     => "х"
  "", "KeyS"             => ""
  "s", ""                => "s"
}

test "with Shift, a sign goes by its place, unless it's Dvorak's" {
  (typed, place, expected) = each(
    ("«", "KeyS", "s"),
    (";", "KeyS", "s"),
    ("Unidentified", "KeyR", "r"),
    (">", "KeyE", ">"),
    (";", "KeyW", ";"),
    ("O", "KeyS", "O"),
    ("Dead", "KeyE", "Dead"),
    ("Escape", "Escape", "Escape"),
  )
  expect key_meant(typed, place, is_shifted: true) == expected and key_meant(typed, place) == typed
}

test "Shift is dropped from a press, but with Escape it's the browser's" {
  expect meant(KeyEvent { key: "Ы", code: "KeyS", shift: true })
    == KeyEvent { key: "s", code: "KeyS" }
  expect meant(KeyEvent { key: "Escape", code: "Escape" }) is not none
  expect meant(KeyEvent { key: "Escape", code: "Escape", shift: true }) is none
}
