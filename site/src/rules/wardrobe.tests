import ./doodle { Crayon, Doodle, Stroke }
import ./eye { Socket }
import ./plane { vector }

// Each stroke is a dot, some way across the pad.
fn dots(strokes: [(Crayon, F64)]) -> Figure {
  :doodle(Doodle { strokes: strokes.map(((crayon, x)) => Stroke(crayon, vector(x, 0.0))) })
}

const one_eye = Crowd([Socket { x: 0, y: 0, radius: 40 }])

test "a drawing is the last doodle changed only if its first stroke is the same" {
  kept = Design { figure: dots([(:red, 0.0), (:red, 1.0), (:red, -1.0)]), crowd: one_eye }
  expect outfit_for(dots([(:red, 0.0)]), kept) == Outfit { crowd: one_eye }
  expect outfit_for(dots([(:green, 0.0), (:red, 1.0), (:red, -1.0)]), kept)
    == Outfit { crowd: Crowd() }
  expect outfit_for(dots([(:red, 1.0), (:red, 0.0), (:red, -1.0)]), kept)
    == Outfit { crowd: Crowd() }
}

// A tap at the very edge can be rounded to a spot that's just off the figure.
test "an unchanged doodle keeps even an eye that's off the figure" {
  kept = Design { figure: dots([(:red, 0.0)]), crowd: Crowd([Socket { x: 45, y: 0, radius: 40 }]) }
  expect outfit_for(kept.figure, kept) == Outfit { crowd: kept.crowd }
}

test "only one doodle is ever saved" {
  var wardrobe = first_wardrobe
  for x in 0..5 {
    wardrobe.hang(Design { figure: dots([(:red, F64(x))]) })
    wardrobe.hang(Design { figure: :creature(:toast) })
  }

  expect wardrobe.put_away.map(it => it.figure) == [dots([(:red, 4.0)]), :creature(:barreleye)]
}

test "going back leaves a peg as it was, whether it was empty or not" {
  figures: List<Figure> = [:creature(:barreleye), :creature(:toast), dots([(:red, 0.0)])]
  (first, second) = (each(figures), each(figures + [dots([(:green, 0.0)])]))
  var wardrobe = first_wardrobe
  wardrobe.hang(Design { figure: first, crowd: one_eye })
  before = copy wardrobe
  wardrobe.hang(Design { figure: second })
  wardrobe.go_back(before.checkpoint(before.hanging(), second))

  expect wardrobe.hanging() == before.hanging()
  for figure in figures { expect wardrobe.kept_for(figure) == before.kept_for(figure) }
}
