// Saving groupings and options as JSON.

import clusters { Grouping, Options }
import json { Json }
import /core/samples { customers }
import ./helpers { in_two }

data Saved { options: Options, grouping: Grouping }
Saved is Json

test "a grouping can be saved, but a spoiled summary can't be read" {
  options = Options { max_size: 6, standardize: true }
  saved = Saved { options, grouping: in_two(customers(), options).grouping }

  text = json.encode(saved)
  expect json.try_decode<Saved>(text) == saved
  expect json.try_decode<Saved>(text.replace("13000", "-1")) is none
}

test "options can be saved with starting centers, and those saved without can still be read" {
  var saved = Saved { options: Options {}, grouping: in_two(customers(), Options {}).grouping }
  earlier = json.encode(saved).replace(`,"starting_centers":null`, "")
  expect not earlier.contains("starting_centers") and json.try_decode<Saved>(earlier) == saved

  saved.options.starting_centers = saved.grouping.centers
  expect json.try_decode<Saved>(json.encode(saved)) == saved
}
