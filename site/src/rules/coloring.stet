// What a crayon leaves along a curve, and inside it.
import ./curve { Curve }
import ./doodle { Crayon, Stroke }
import ./drawing { Part, ink, line, patch, polygon }
import ./enclosure { outlines_of }
import ./framing { Framing, as_drawn }

// A crayon goes over its curve once for each layer. `width` is on the pad.
data Layer { color: Literal, width: F64 }

// The bottom one is first.
fn layers_of(crayon: Crayon) -> List<Layer> {
  if crayon == :black { return [Layer { color: ink, width: 9.0 }] }
  [Layer { color: ink, width: 24.0 }, Layer { color: crayon.color, width: 15.0 }]
}

pub fn thinnest_width(crayon: Crayon) -> F64 {
  layers_of(crayon).map(layer => layer.width).min() else panic("it has a layer")
}

pub fn stroke_parts(stroke: Stroke, framing: Framing = as_drawn) -> List<Part> {
  curve_parts(Curve.along(stroke.track()), stroke.crayon, framing)
}

// Under each layer goes all that it closes off, so a loop has no ink inside it unless only the ink
// touches. That's settled on the pad, so the picture is the same in any framing.
pub fn curve_parts(curve: Curve, crayon: Crayon, framing: Framing = as_drawn) -> List<Part> {
  (path, samples) = (curve.path(framing), curve.samples_to_end())
  var parts = List<Part>()
  for layer in layers_of(crayon) {
    outlines = outlines_of(samples, layer.width).map(outline => polygon(framing.show(outline)))
    if not outlines.is_empty() { parts.push(patch(outlines.join(" "), crayon.color)) }
    parts.push(line(path, layer.color, layer.width * framing.scale))
  }

  parts
}
