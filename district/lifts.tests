import random
import ./appeal { Influence }

// The points are close enough to share spots and to fall on the edge of a reach, and may be at
// either end of the map.
fn any_point(edit rng: random.Rng, step: Int, centers: [Int]) -> Point {
  Point {
    x: i32(centers[rng.below(centers.size)] + rng.between(-6, 6) * step),
    y: i32(centers[rng.below(centers.size)] + rng.between(-6, 6) * step),
  }
}

test "the totals are those of trying every work on every place" (seed: u64) {
  var rng = random.new(seed)
  step = [0, 1, 7, 10_000][rng.below(4)]
  centers = [0, i32.min_value() + 6 * step, i32.max_value() - 6 * step][..rng.between(1, 3)]
  places = List.filled_by(rng.below(8 * small_part), _ => any_point(edit rng, step, centers))
  works = List.filled_by(rng.below(4 * few_works), _ => Work {
    at: any_point(edit rng, step, centers),
    influence: Influence {
      lift: [i16.min_value(), -8, 0, 1, i16.max_value()][rng.below(5)],
      reach: u16(rng.below(7) * step + rng.below(2)),
    },
    opens: 1,
  })

  expect total_lifts(works, places) == places.map(place => works.sum(work => work.lift_at(place)))
}
