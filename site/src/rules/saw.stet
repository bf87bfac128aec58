// The saws. They're all cut to one length from one sheet of steel, so only their outlines set them
// apart. Every length in this project is in millimeters.

pub const blade_length = 600.0
pub const thickness = 0.9

// `belly` is how far the middle of the toothed edge bulges past a straight taper.
pub table Saw | title: Str  | outline: Str        | heel_width: F64 | tip_width: F64 | belly: F64 {
  timber      | "Timber"    | "Broad and bellied" | 190.0           | 70.0           | 10.0
  carpenter   | "Carpenter" | "Straight taper"    | 150.0           | 45.0           | 0.0
  tenon       | "Tenon"     | "Nearly square"     | 135.0           | 80.0           | 0.0
  needle      | "Needle"    | "Slim and hollow"   | 120.0           | 38.0           | -10.0
}

// A place on the blade is its distance from the heel, measured along the steel.
pub fn Saw.width_at(self, place: F64) -> F64 {
  share = place / blade_length
  @heel_width + (@tip_width - @heel_width) * share + 4.0 * @belly * share * (1.0 - share)
}

expect Saw.carpenter.width_at(0.0) == 150.0 and Saw.carpenter.width_at(600.0) == 45.0
expect Saw.timber.width_at(300.0) == 140.0
