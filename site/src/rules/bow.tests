import ./bend { Bend }
import ./blade { Blade }
import ./saw { Saw }

// The swing is 0.15 at √(2 ln(1 / 0.15)) spreads, which is 1.948, and it's 0.607 at one spread.
test "the bite fades to nothing on both sides of the spot, with no sudden drop" (
  saw: Saw,
  bend: Bend,
) {
  spot = Blade(saw, bend).spot else return
  for spread in [1.0, -1.0].map(side => side * min(spot.tone.spread, 75.0)) {
    bites = [0.0, 1.0, 1.94, 1.95].map(far => Bow { place: spot.place + far * spread }.bite(spot))
    expect bites[0] == 1.0 and bites[1].is_near(0.537, 0.001)
    expect 0.0 < bites[2] < 0.005 and bites[3] == 0.0
  }
}
