// Places in a square town, which crowd toward one corner, with a blemish that real lists have.

import clusters { Points }

pub type Blemish =
  | clean
  // The first place weighs 0, or every tenth does.
  | one_zero
  | many_zeros
  // The first place weighs 0, and has this for a coordinate.
  | wild(F64)
  // The first place is far away, or every 7th or 50th is.
  | outlier
  | second_town
  | stand_ins
  // In the rest, the places all weigh the same.
  | even
  | repeats
  | whole
  | one_spot(one_in: Int)

pub fn places(size: Size, blemish: Blemish) -> Points {
  Points.weighted(spots(size, blemish), weights(size, blemish))
}

pub fn spots(size: Size, blemish: Blemish) -> List<List<F64>> {
  List.filled_by(size, at => spot(at + 1, blemish))
}

pub fn weights(size: Size, blemish: Blemish) -> List<F64> {
  List.filled_by(size, at => weight(at + 1, blemish))
}

fn spot(place: Int, blemish: Blemish) -> List<F64> {
  match blemish {
    :repeats if place % 20 == 0 => true_spot(place - 1)
    :outlier if place == 1 => [999999.0, 999999.0]
    :wild(x) if place == 1 => [x, true_spot(place)[1]]
    :second_town if place % 7 == 0 => [true_spot(place)[0] + 10_000.0, true_spot(place)[1]]
    :stand_ins if place % 50 == 0 => [999_999.0, true_spot(place)[1]]
    :one_spot(one_in) if place % one_in == 0 => [0.0, 0.0]
    :whole => true_spot(place).map(x => x.round())
    else => true_spot(place)
  }
}

fn true_spot(place: Int) -> List<F64> { [2, 3].map(prime => 100.0 * scatter(place, prime).powi(2)) }

fn weight(place: Int, blemish: Blemish) -> F64 {
  match blemish {
    :one_zero | :wild(_) if place == 1 => 0.0
    :many_zeros if place % 10 == 5 => 0.0
    :even | :repeats | :whole | :one_spot(_) => 1.0
    else => 1.0 + 4.0 * scatter(place, 5)
  }
}

// Spreads the places evenly from 0 to 1, in another order for each prime.
pub fn scatter(place: Int, prime: Int) -> F64 { (F64(place) * F64(prime).sqrt()) % 1.0 }
