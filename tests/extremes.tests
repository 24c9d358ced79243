// Numbers that are huge, tiny or wildly different in size, which get the right answer or are
// refused.

import clusters { Grouping, Options, Points, compare, divide, place }
import random { Rng }
import /core/samples {
  any_magnitude, customers, plain_silhouette, plain_squared_distance, scaled_by_hand,
}
import ./helpers {
  by_age, can_save, compared, divided, from_line, in_two, members_of, on_a_line, own_centers,
  plain_mean, rebuilt, started, two_pairs,
}

const extremes = [0.0, 5e-324, 1e-300, 1e-20, 0.1, 1.0, 3.0, 1e9, 1e20, 1e300, F64.max_value()]

fn any_extremes(edit rng: Rng, size: Size) -> List<F64> {
  List.filled_by(size, _ => extremes[rng.below(extremes.size)])
}

fn beside_a_giant(distance: F64, weight: F64) -> Points {
  Points.weighted(on_a_line([0.0, 1.0, 10.0, 11.0, distance]), [1.0, 1.0, 1.0, 1.0, weight])
}

// Dividing with neither a measuring option nor starting centers.

test "the unit of the coordinates and of the weights makes no difference" {
  unit = F64(1).ldexp(each(-1070, -600, 600, 1019))
  xs: List<F64> = [-15.0, -13.0, 1.0, 13.0, 15.0]
  points = Points.weighted(on_a_line(xs.map(x => x * unit)), List.filled(5, unit))
  expect own_centers(divided(points, 3)).map(x => x / unit) == [-14.0, -14.0, 1.0, 14.0, 14.0]
}

// Checks that wildly different magnitudes are either refused, or give centers among their points.
fn check_extreme_request(seed: Int) {
  var rng = random.new(seed)
  size = rng.between(1, 12)
  xs = List.filled_by(size, _ => extremes[rng.below(extremes.size)] * F64(rng.between(-1, 1)))
  weights = List.filled_by(size, point => extremes[rng.between(Int(point == 0), extremes.size - 1)])
  if xs.any(big => big.abs() > 1e120 and xs.any(x => 0.0 < x.abs() < big.abs() * 1e-250)) {
    expect Points.weighted(on_a_line(xs), weights) fails :too_large(_)
    return
  }

  min_size = rng.between(1, size.ceil_div(3))
  options = Options { min_size, max_size: rng.between(2 * min_size, 12), attempts: 2 }
  comparison = compare(Points.weighted(on_a_line(xs), weights), 1, 6, edit rng, options)

  for trial in comparison.tried {
    expect trial.grouping.has_settled
    for group, center in trial.grouping.centers {
      members = members_of(trial.grouping, group)
      expect members.any(point => xs[point] <= center[0])
      expect members.any(point => xs[point] >= center[0])
    }
  }
}

test "extreme coordinates and weights never put a center outside its group's points" (seed: Int) {
  check_extreme_request(seed)
}

test "a tiny coordinate isn't rounded away beside a huge one" { check_extreme_request(1000) }

test "a cycle that only rounding keeps up counts as settled" {
  check_extreme_request(-63230544447545)
}

test "plain dividing counts a tiny weight times a tiny difference as 0, and doesn't refuse it" {
  expect divided(beside_a_giant(1e150, 1e300), 3).centers.sorted() == on_a_line([0.0, 10.0, 1e150])
}

test "under a lower limit, a vast outlier's companion is picked by its order" {
  (outlier, companion) = each((1e15, 3), (1e20, 0))
  points = Points.new(on_a_line([0.0, 1.0, 10.0, 11.0, outlier]))
  grouping = divided(points, 2, Options { min_size: 2 })
  expect members_of(grouping, grouping.memberships[4]) == [companion, 4]
}

// Measuring.

test "measuring doesn't blur points that are close together and far from 0" {
  options = Options { importances: [1.0, 0.003] }
  offset = each(1e15, -1e15)
  far = customers().map(vector => vector.map(x => x + offset))
  expect in_two(far, options).average_silhouette == in_two(customers(), options).average_silhouette
}

test "importances of any size are measured, unless they make different points look the same" {
  scale = each(5e-324, 1e-200, 1e300)
  expect in_two(customers(), Options { importances: [scale, 0.0] }).grouping.centers.sorted()
    == by_age

  expect in_two(customers(), Options { importances: [1.0, 1e-240] }) succeeds
  expect in_two(customers(), Options { importances: [1.0, 1e-260] }) fails :too_extreme
  expect in_two(customers(), Options { importances: [1e300, 1e-300] }) fails :too_extreme

  // These differ plainly along the first axis, so it's no loss that the second is too faint to see.
  expect in_two([[1.0, 1.0], [2.0, 2.0]], Options { importances: [1e300, 1e-300] }) succeeds
}

test "the mean of a tiny axis isn't lost beside a huge one" {
  vectors: List<List<F64>> = [[1e100, 0.0], [0.0, 2e-300], [0.0, 4e-300]]
  points = Points.weighted(vectors, [1.0, 1e-60, 1e-60])
  centers = divided(points, 2, Options { importances: [1e-200, 1e199] }).centers.sorted()
  expect (centers[0][1] / 3e-300).is_near(1.0, 1e-12)
}

test "measuring refuses a weight that's too small to keep, which would skew spreads and scores" {
  points = Points.weighted(on_a_line([0.0, 1.0, 3.0]), [1e300, each(1e-10, 1e-300), 1e300])
  options = each(Options { standardize: true }, Options { importances: [2.0] })
  expect compared(points, 2, 2, options) fails :too_extreme
  expect compared(points, 2, 2) succeeds
}

test "extreme records are refused, or give a summary that can be rebuilt and placed in" (
  seed: Int,
) {
  var rng = random.new(seed)
  size = rng.between(2, 8)
  vectors =
    List.filled_by(size, _ => any_extremes(edit rng, 2).map(x => x * F64(rng.between(-1, 1))))
  weights = [1.0] + any_extremes(edit rng, size - 1)
  points = Points.weighted(vectors, weights) catch :too_large(_) { return }
  importances = [extremes[rng.between(1, extremes.size - 1)]] + any_extremes(edit rng, 1)
  options = Options { max_size: size - 1, attempts: 1, standardize: rng.chance(0.5), importances }
  trial = compared(points, 2, 2, options).recommended catch :too_extreme { return }

  kept = trial.grouping.summary
  expect rebuilt(kept, kept.max_size) == kept
  placed = place(rebuilt(kept, size), vectors, weights) catch :too_extreme { return }
  expect placed.summary.sizes == [size, size]
}

// Starting centers.

test "a distant starting center takes the right point, or is refused" {
  options = each(Options {}, Options { standardize: true })
  far = each(1e3, 1e9, 1e13)
  expect started(two_pairs(), [[5.0], [far]], options).memberships == [0, 0, 1, 1]
  expect started(two_pairs(), [[5.0], [-far]], options).memberships == [1, 1, 0, 0]

  for too_far in [2e13, -1e17, 1e100, -F64.max_value()] {
    expect started(two_pairs(), [[5.0], [too_far]], options) fails :too_extreme
  }
}

test "a distant starting center isn't refused if it blurs nothing that counts" {
  same = Points.new(on_a_line([3.0, 3.0]))
  expect from_line(same, [1e300, 0.0]) == ([0, 1], [3.0, 3.0])

  times = Points.new(on_a_line([2e12, 2e12 + 1.0]))
  expect from_line(times, [2e12, 0.0]).0 == [1, 0]

  centers: List<List<F64>> = [[55.0, 1e300], [25.0, -1e300]]
  expect started(Points.new(customers()), centers, Options { importances: [1.0, 0.0] }).centers
    == by_age.reversed()
}

test "a point goes to its nearest starting center, however far it is from them all" {
  outlier = Points.new(on_a_line([0.0, 1.0, 1e22]))
  expect from_line(outlier, [0.0, 10.0]) == ([0, 0, 1], [0.5, 1e22])

  column = Points.new([[0.0, 0.0], [0.0, 1.0], [0.0, 10.0], [0.0, 11.0]])
  expect started(column, [[1e12, 11.0], [1e12, 0.0]]).memberships == [1, 1, 0, 0]
}

test "starting centers refuse the tiny weights and coordinates that plain dividing counts as 0" {
  centers = on_a_line([0.0, 1.0])
  light = Points.weighted(on_a_line([0.0, 1.0, 3.0]), [1e300, 1e-300, 1e300])
  close = Points.new(on_a_line([0.0, 1e-300, 1.0]))
  for points in [light, close] {
    expect divided(points, 2) succeeds
    expect started(points, centers) fails :too_extreme
  }

  var rng = random.new(1), twin = random.new(1)
  options = Options { starting_centers: on_a_line([2e-300, 1e-300]) }
  expect divide(two_pairs(), 2, edit rng, options) fails :too_extreme
  expect rng.next() == twin.next()

  expect from_line(two_pairs(), [11.0, 1e-300]).0 == [1, 1, 0, 0]
  tiny = Points.new(on_a_line([0.0, 1e-300]))
  expect started(tiny, [[0.0], [1e300]]) fails :too_extreme
}

test "starting centers that are too close for the lightest weight are refused" {
  points = Points.weighted(on_a_line([0.0, 0.0, 1.0]), [1e-300, 2e-300, 1.0])
  expect started(points, on_a_line([1e-90, 2e-90, 1.0])).memberships == [0, 1, 2]
  expect started(points, on_a_line([1e-140, 2e-140, 1.0])) fails :too_extreme
}

test "extreme starting centers are refused, or give settled groups around their points" (
  seed: Int,
) {
  var rng = random.new(seed)
  (size, count) = (rng.between(3, 8), rng.between(1, 3))
  scales = any_extremes(edit rng, 3)
  xs = List.filled_by(size + count, _ => scales[rng.below(3)] * (F64(rng.between(-2, 2)) / 2.0))
  weights = [1.0] + List.filled_by(size - 1, _ => [1.0, 0.0, 1e-20, 1e300][rng.below(4)])
  points = Points.weighted(on_a_line(xs[..size]), weights) catch :too_large(_) { return }
  options = Options { min_size: rng.between(1, size / count), standardize: rng.chance(0.3) }
  grouping = started(points, on_a_line(xs[size..]), options) catch :too_extreme { return }

  expect grouping.has_settled
  for group, center in grouping.centers {
    members = members_of(grouping, group)
    expect members.any(point => xs[point] <= center[0])
    expect members.any(point => xs[point] >= center[0])
  }
}

// Small weights and small differences together, with either of those.

test "small weights and small differences together are refused" {
  points = beside_a_giant(1e150, 1e300)
  expect divided(points, 3, Options { importances: [2.0] }) fails :too_extreme
  expect started(points, on_a_line([0.0, 11.0, 1e150])) fails :too_extreme
  expect compared(points, 3, 3, Options { standardize: true }) fails :too_extreme

  pairs = Points.weighted(on_a_line([10.0, 2.0, 1.0, 0.0, 1e140, 1e140]), [
    1.0, 1.0, 1.0, 1.0, 1e300, 1e300,
  ])

  expect started(pairs, on_a_line([0.0, 10.0, 1e140]), Options { max_size: 2 }) fails :too_extreme
}

test "a heavy outlier, or a weight from far out on a bell curve, isn't refused" {
  expect divided(beside_a_giant(1e6, 1e12), 3, Options { importances: [2.0] }).centers.sorted()
    == on_a_line([0.5, 10.5, 1e6])

  vectors = on_a_line([0.0, 1.0, 2.0, 37.7])
  (groups, centers) = from_line(Points.weighted(vectors, [1.0, 0.6, 0.1, 1e-300]), [0.0, 2.0])
  expect groups == [0, 0, 1, 1] and centers[0].is_near(0.375, 1e-15) and centers[1] == 2.0
  expect from_line(Points.weighted(vectors, [1.0, 0.6, 0.1, 1e-310]), [0.0, 2.0]) fails :too_extreme
}

// Ordinary points are divided beside a group of giants, which are as heavy and as far away as can
// be. Their second axis may count for nothing, but it still has means.
fn check_beside_giants(seed: Int) {
  var rng = random.new(seed)
  (count, size) = (rng.between(2, 3), rng.between(2, 4))
  (distance, aside, weight) = (
    any_magnitude(edit rng, [6.0, 100.0][rng.below(2)], 245.0),
    any_magnitude(edit rng, 0.0, 245.0),
    any_magnitude(edit rng, 0.0, 307.0),
  )

  near = List<List<F64>>.filled_by(count * size, _ => [1.0 + rng.float(), 1.0 + rng.float()])
  weights = near.map(_ => 1.0 + rng.float())
  var options = Options { max_size: size, attempts: 1, importances: [2.0, 0.0] }
  var giant: List<F64> = [distance, aside], importances: List<F64> = [1.0, 0.0]
  kind = rng.below(3)
  options.standardize = kind == 1
  if kind == 2 {
    (giant, importances) = ([distance, distance], [1.0, 1.0])
    options = Options { max_size: size, starting_centers: near[..count] + [giant] }
  }

  points = Points.weighted(near + List.filled(size, giant), weights + List.filled(size, weight))
  grouping = divided(points, count + 1, options) catch :too_extreme {
    expect distance * weight.sqrt() > 1e250
    return
  }

  groups = grouping.memberships[..near.size]
  expect not groups.has(grouping.memberships[near.size])
  for group in Set.of(groups) {
    mean = plain_mean(near, weights, members_of(grouping, group))
    expect plain_squared_distance(grouping.centers[group], mean) < 1e-20
  }

  scaled = scaled_by_hand(near, [1.0, 1.0], importances)
  centers = scaled_by_hand(grouping.centers, [1.0, 1.0], importances)
  by_hand = Grouping { ..grouping, memberships: groups, centers }
  expect not can_save(by_hand, scaled, weights.map(each => some(each)), options)

  if kind == 2 { return }
  scores = compared(points, count + 1, count + 1, options).recommended.silhouettes
  for point, score in scores[..near.size] {
    expect score.is_near(plain_silhouette(scaled, weights, groups, point), 1e-9)
  }
}

test "beside any giants, ordinary points get the right answer, or are refused if it's extreme" (
  seed: Int,
) {
  check_beside_giants(seed)
}

test "a light group's mean keeps a small difference on an axis that doesn't set it apart" {
  vectors: List<List<F64>> = [[0.0, 0.0], [1e147, 1.0], [1e150, 1e150]]
  points = Points.weighted(vectors, [1.0, 1.0, 1e300])
  expect started(points, vectors[1..]).centers[0] == [5e146, 0.5]
  expect divided(points, 2, Options { importances: [1.0, 0.0] }).centers.sorted()[0] == [5e146, 0.5]
  check_beside_giants(each(312, 349, -887_316_765_085_106))
}
