// What older versions saved. It's written by hand, so that it can't follow a change to the types.
import json

// Eyes of one size, from before there were sizes of pupil. Each spot has a place for its pupil.
pub fn old_eyes(spots: [(Int, Int)], radius: Int, places: [(F64, F64)]) -> Text {
  eyes = List.filled_by(places.size, i => {
    json.fill(
      `{"socket":{"x":?,"y":?,"radius":?},"pupil":{"place":{"x":?,"y":?},"roll":0}}`,
      spots[i].0,
      spots[i].1,
      radius,
      places[i].0,
      places[i].1,
    )
  })

  `{"eyes":[` + eyes.join(",") + "]}"
}

// A creature with those eyes. At first that was all of a toy, or of a snapshot, and `later_fields`
// has any that were added since.
pub fn old_design(creature: Str, eyes: Str, later_fields: [Text] = []) -> Text {
  rest = later_fields.map(field => ",{field}").join("")
  `{"figure":{"creature":"` + creature + `"},"face":` + eyes + rest + "}"
}
