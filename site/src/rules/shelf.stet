// The saved bends. Each saw has its own pads, since a bend means another note on another saw. The
// note isn't saved, because it follows from the saw and the bend.
import json { Json }
import ./bend { Bend }
import ./saw { Saw }

pub const pad_count = 8
pub type Pad = Int where 1 <= it <= pad_count

pub type Shelf { bends: Map<(Saw, Pad), Bend> = Map() }
pub Shelf is Json

pub fn Shelf.new() -> Shelf { Shelf {} }

pub fn Shelf.get(self, saw: Saw, pad: Pad) -> Bend? { @bends.get((saw, pad)) }

// Returns false if the pad is taken.
pub fn Shelf.save(edit self, saw: Saw, pad: Pad, bend: Bend) -> Bool {
  claim result == (old @get(saw, pad) is none)
  claim if result { @get(saw, pad) == bend }

  // Nothing that was saved is lost or changed, and nothing turns up on another pad or saw.
  claim every place, saved in old @bends { @bends.get(place) == saved }
  claim every place, _ in @bends { place == (saw, pad) or (old @bends).has(place) }

  if @bends.has((saw, pad)) { return false }
  @bends[(saw, pad)] = bend
  true
}

// Returns the bend that was on the pad.
pub fn Shelf.clear(edit self, saw: Saw, pad: Pad) -> Bend? {
  claim result == old @get(saw, pad) and @get(saw, pad) is none

  // Every other pad keeps its bend, or stays empty.
  claim every place, saved in old @bends { place == (saw, pad) or @bends.get(place) == saved }
  claim every place, _ in @bends { (old @bends).has(place) }

  @bends.swap_remove((saw, pad))
}

// Reads as many bends as it can, and returns none if the text makes no sense at all.
pub fn from_text(text: Str) -> Shelf? {
  // In a damaged text, no piece that can be read is lost.
  claim if json.try_decode<Shelf>(text) is none {
    every piece in bends_apart(text) {
      if json.try_decode<Shelf>(piece) is some(one) {
        every place, _ in one.bends { result is some(shelf) and shelf.bends.has(place) }
      }
    }
  }

  if json.try_decode<Shelf>(text) is some(whole) { return whole }
  rescued = merged(bends_apart(text).filter_map(piece => json.try_decode<Shelf>(piece)))
  if rescued.bends.is_empty() { none } else { rescued }
}

// Makes a shelf's text of each part that could be a stored bend, such as
// `[["tenon",1],{"dip":200,"curl":700}]`. It goes by the brackets alone, since a damaged bend may
// have left the whole text short of being JSON.
fn bends_apart(text: Str) -> List<Text> {
  parts = text.split(']').list()
  var pieces = List<Text>()
  for i in 1..parts.size {
    (_, some(place)) = parts[i - 1].cut_last('[') else continue
    pieces.push("\{\"bends\":[[[{place}]{parts[i]}]]}")
  }

  pieces
}

// If two shelves have the same pad, the first keeps it.
fn merged(shelves: [Shelf]) -> Shelf {
  // No pad that was read is left empty, and each has a bend that was stored for it.
  claim every shelf in shelves {
    every place, _ in shelf.bends { result.bends.has(place) }
  }

  claim every place, bend in result.bends {
    any shelf in shelves { shelf.bends.get(place) == bend }
  }

  var all = Shelf()
  for shelf in shelves {
    for (saw, pad), bend in shelf.bends { _ = all.save(saw, pad, bend) }
  }

  all
}

pub proof fn survives_storage(shelf: Shelf) { claim from_text(json.encode(shelf)) == shelf }
