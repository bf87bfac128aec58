const all_places = Saw.all.flat_map(saw => List.filled_by(pad_count, i => (saw, i + 1)))

// What may be found in place of a stored bend.
table Damage     | text: Str {
  dip_too_large  | `[["needle",8],{"dip":9999,"curl":700}]`
  curl_too_small | `[["needle",8],{"dip":200,"curl":-1}]`
  half_a_step    | `[["needle",8],{"dip":20.5,"curl":700}]`
  no_curl        | `[["needle",8],{"dip":200}]`
  no_bend        | `[["needle",8]]`
  list_for_bend  | `[["needle",8],[200,700]]`
  unknown_saw    | `[["bow",8],{"dip":200,"curl":700}]`
  unknown_pad    | `[["needle",9],{"dip":200,"curl":700}]`
  not_a_number   | `[["needle",8],{"dip":NaN,"curl":700}]`
  open_quote     | `[["needle,8],{"dip":200,"curl":700}]`
  cut_short      | `[["needle",8],{"dip":2`
  null           | `null`
}

test "the bends that can be read all load, whatever is stored among them" (
  slots: [(Bend?, Damage?); 32],
  is_spaced: Bool,
) {
  var expected = Shelf(), stored = List<Text>()
  for i, (bend, damage) in slots {
    (saw, pad) = all_places[i]
    if damage is some(it) { stored.push(it.text) }
    if bend is some(it) {
      expect expected.save(saw, pad, it)
      stored.push(json.fill(`[[?,?],{"dip":?,"curl":?}]`, saw.name, pad, it.dip, it.curl))
    }
  }

  text = "\{\"bends\":[{stored.join(",")}]}"
  spaced = text.replace(",", " ,\n ").replace("[", "[ ").replace("]", " ]")
  expect (from_text(if is_spaced { spaced } else { text }) else Shelf()) == expected
}

test "a text with no bend to be found in it makes no sense" {
  expect from_text(each("", "]]", "[[", "null", `{"bends":7}`, `{"bends":[[["carp`)) is none
}

test "a pad that's stored twice keeps one of its bends, and costs no other pad" {
  stored = `[["tenon",1],{"dip":1,"curl":1}],[["tenon",2],{"dip":2,"curl":2}]`
  shelf = try from_text("\{\"bends\":[{stored},{stored}]}")
  expect shelf.get(:tenon, 1)?.dip == 1 and shelf.get(:tenon, 2)?.dip == 2
}
