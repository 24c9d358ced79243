// Places in a square town, which crowd toward one corner, with a blemish that real lists have.

import clusters { Points }

pub type Blemish = clean | one_zero | many_zeros | repeats | outlier | whole

pub fn places(size: Size, blemish: Blemish) -> Points {
  Points.weighted(spots(size, blemish), weights(size, blemish))
}

pub fn spots(size: Size, blemish: Blemish) -> List<List<F64>> {
  List.filled_by(size, at => spot(at + 1, blemish))
}

pub fn weights(size: Size, blemish: Blemish) -> List<F64> {
  List.filled_by(size, at => weight(at + 1, blemish))
}

fn spot(place: Int, blemish: Blemish) -> List<F64> {
  match blemish {
    :repeats if place % 20 == 0 => true_spot(place - 1)
    :outlier if place == 1 => [999999.0, 999999.0]
    :whole => true_spot(place).map(x => x.round())
    else => true_spot(place)
  }
}

fn true_spot(place: Int) -> List<F64> { [2, 3].map(prime => 100.0 * scatter(place, prime).powi(2)) }

fn weight(place: Int, blemish: Blemish) -> F64 {
  match blemish {
    :one_zero if place == 1 => 0.0
    :many_zeros if place % 10 == 5 => 0.0
    :repeats | :whole => 1.0
    else => 1.0 + 4.0 * scatter(place, 5)
  }
}

// Spreads the places evenly from 0 to 1, in another order for each prime.
pub fn scatter(place: Int, prime: Int) -> F64 { (F64(place) * F64(prime).sqrt()) % 1.0 }
