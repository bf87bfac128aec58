// The state of the saw that's being played.
import ./rules/bend { Bend }
import ./rules/blade { Blade }

pub var aim = Bend { dip: 200, curl: 700 }
pub live blade = Blade(:carpenter, @aim)

pub fn bend_to(bend: Bend) { @aim = bend }
