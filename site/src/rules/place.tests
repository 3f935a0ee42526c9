import json

fn is_in_eye(place: Place) -> Bool {
  PupilSize.all.all(size => place.point(size).length() + size.radius <= 1.0)
}

test "a point outside the eye comes straight back to the rim" {
  place = Place.nearest(30.0, -40.0)
  expect place.x.is_near(0.288, 0.001) and place.y.is_near(-0.384, 0.001)
}

test "no number puts a pupil over the rim" (x: F64, y: F64) {
  expect is_in_eye(Place.nearest(x, y))
}

test "nor does an infinity or a NaN" {
  wild = each(F64.nan(), F64.infinity(), -F64.infinity(), F64.max_value())
  expect is_in_eye(Place.nearest(wild, wild)) and is_in_eye(Place.nearest(0.3, wild))
}

test "a saved place is refused if it's over the rim" {
  expect json.try_decode<Place>(`{"x":0.3,"y":0.3}`) is not none
  expect json.try_decode<Place>(`{"x":0.4,"y":0.4}`) is none
}

test "a pupil of any size that's all the way there touches its rim" {
  size = each(PupilSize.all)
  expect (Place.nearest(3.0, -4.0).point(size).length() + size.radius).is_near(1.0, 0.0002)
}

test "a pupil that changes size keeps its middle, unless the rim pushes it in" {
  on_rim = Place.nearest(3.0, -4.0)
  shrunk = on_rim.resized(:usual, :beady).point(:beady)
  expect (shrunk - vector(0.288, -0.384)).length() < 0.001
  grown = on_rim.resized(:usual, :huge).point(:huge)
  expect (grown - vector(0.15, -0.2)).length() < 0.001
  clear_of_rim = Place.nearest(0.1, 0.2).resized(:usual, :huge).point(:huge)
  expect (clear_of_rim - vector(0.1, 0.2)).length() < 0.001
}
