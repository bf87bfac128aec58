// The saved bends. Each saw has its own pads, since a bend means another note on another saw. The
// note isn't saved, because it follows from the saw and the bend.
import json { Json }
import ./bend { Bend }
import ./saw { Saw }

pub const pad_count = 8
pub type Pad = Int where 1 <= it <= pad_count

pub type Shelf { bends: Map<(Saw, Pad), Bend> = Map() }
pub Shelf is Json

pub fn Shelf.new() -> Shelf { Shelf {} }

pub fn Shelf.get(self, saw: Saw, pad: Pad) -> Bend? { @bends.get((saw, pad)) }

// Returns false if the pad is taken.
pub fn Shelf.save(edit self, saw: Saw, pad: Pad, bend: Bend) -> Bool {
  claim result == (old @get(saw, pad) is none)
  claim if result { @get(saw, pad) == bend }

  // Nothing that was saved is lost or changed, and nothing turns up on another pad or saw.
  claim every place, saved in old @bends { @bends.get(place) == saved }
  claim every place, _ in @bends { place == (saw, pad) or (old @bends).has(place) }

  if @bends.has((saw, pad)) { return false }
  @bends[(saw, pad)] = bend
  true
}

// Returns the bend that was on the pad.
pub fn Shelf.clear(edit self, saw: Saw, pad: Pad) -> Bend? {
  claim result == old @get(saw, pad) and @get(saw, pad) is none

  // Every other pad keeps its bend, or stays empty.
  claim every place, saved in old @bends { place == (saw, pad) or @bends.get(place) == saved }
  claim every place, _ in @bends { (old @bends).has(place) }

  @bends.swap_remove((saw, pad))
}

pub fn from_text(text: Str) -> Shelf? { json.try_decode<Shelf>(text) }

pub proof fn survives_storage(shelf: Shelf) { claim from_text(json.encode(shelf)) == shelf }
