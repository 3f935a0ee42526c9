import ../rules/drawing { Part, ink, line, oval, patch, shape }

const glaze = "#6fd6bd"
const trim = "#fff4dc"
const handle = "M 140 -50 C 260 -100 280 80 140 90"

pub const parts: List<Part> = [
  // The handle and the spout.
  line(handle, ink, 36.0),
  line(handle, glaze, 26.0),
  shape("M -140 10 C -190 10 -186 -60 -218 -88 L -268 -84 C -226 -40 -246 90 -130 104 Z", glaze),

  // The lid, the foot and the pot.
  shape(oval(0, -146, 22, 20), "#ff8f7a"),
  shape("M -86 -92 C -70 -146 70 -146 86 -92 Z", trim),
  shape("M -92 136 L -102 166 L 102 166 L 92 136 Z", trim),
  shape(
    "M -92 -96 L 92 -96 C 190 -50 196 100 96 146 L -96 146 C -196 100 -190 -50 -92 -96 Z",
    glaze,
  ),
  patch(
    "M -150 86 C -70 122 70 122 150 86 C 138 112 120 130 95 143 L -95 143 C -120 130 -138 112 -150 86 Z",
    "#48b3a3",
  ),
  line("M -140 4 C -138 -28 -124 -54 -100 -72", "#d2fff0", 9.0),

  // A painted garland, which could be a smile.
  line("M -70 56 Q 0 104 70 56", "#1e7c78", 6.0),
  patch(oval(-78, 50, 13, 13), "#ff8f7a"),
  patch(oval(78, 50, 13, 13), "#ff8f7a"),
  patch(oval(-78, 50, 5, 5), trim),
  patch(oval(78, 50, 5, 5), trim),
]
