// The stars and the pine wood behind the saw.
import random

data Star { x: F64, y: F64, size: F64 }

const stars = scatter_stars()
const far_pines = pines(seed: 3, ground: 690.0, tallest: 110.0)
const near_pines = pines(seed: 8, ground: 770.0, tallest: 120.0)

pub view Night() {
  <svg class="night" viewBox="0 0 1200 800" preserveAspectRatio="xMidYMax slice" aria-hidden="true">
    for i, star in stars key i {
      <circle cx={star.x} cy={star.y} r={star.size} opacity={0.4 * star.size}/>
    }
    <path class="far" d={far_pines}/>
    <path class="near" d={near_pines}/>
  </svg>
}

fn scatter_stars() -> List<Star> {
  var dice = random.new(11)
  List.filled_by(90, _ => Star {
    x: F64(dice.below(1200)),
    y: F64(dice.below(520)),
    size: F64(4 + dice.below(9)) / 10.0,
  })
}

// Returns a path for a row of trees, each of which is a stack of triangles, and the ground below.
fn pines(seed: u64, ground: F64, tallest: F64) -> Text {
  var dice = random.new(seed), path = "M 0 {ground - 1.0} H 1200 V 800 H 0 Z"
  for tree in 0..36 {
    x = 34 * tree + dice.below(24)
    height = tallest * (0.45 + 0.55 * dice.float())
    for (top, size) in [(1.0, 0.36), (0.8, 0.48), (0.6, 0.6)] {
      (drop, reach) = ((size * height).round(), (0.42 * size * height).round())
      path.add(" M {x} {(ground - top * height).round()} l {reach} {drop} h {-2.0 * reach} Z")
    }
  }

  path
}
