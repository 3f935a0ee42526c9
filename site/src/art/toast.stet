import ../rules/drawing { Part, line, oval, patch, shape }

const crumb = "#dcae68"

pub const parts: List<Part> = [
  // The crust, and the slice inside it.
  shape(
    "M 0 -164 C 90 -168 186 -150 186 -84 C 186 -54 168 -38 150 -30 L 156 146 Q 156 170 132 170 L -132 170 Q -156 170 -156 146 L -150 -30 C -168 -38 -186 -54 -186 -84 C -186 -150 -90 -168 0 -164 Z",
    "#b96f30",
  ),
  patch(
    "M 0 -144 C 80 -148 166 -134 166 -84 C 166 -62 148 -50 130 -44 L 136 138 Q 136 150 124 150 L -124 150 Q -136 150 -136 138 L -130 -44 C -148 -50 -166 -62 -166 -84 C -166 -134 -80 -148 0 -144 Z",
    "#f8dca0",
  ),
  patch(oval(0, 10, 108, 116), "#eec27a", opacity: 0.6),
  patch(oval(-104, 112, 7, 5), crumb),
  patch(oval(108, 66, 5, 7), crumb),
  patch(oval(124, -100, 7, 5), crumb),
  patch(oval(-130, -92, 5, 4), crumb),
  patch(oval(92, 124, 4, 4), crumb),

  // A pat of butter, just where a mouth would be.
  patch(
    "M -66 70 C -60 40 60 34 70 66 C 78 96 44 100 36 122 C 28 138 12 132 12 112 C -30 116 -72 104 -66 70 Z",
    "#ffe25e",
  ),
  shape("M -42 56 L 38 48 L 44 88 L -36 96 Z", "#fff2a3"),
  line("M -28 66 L 12 62", "#ffffff", 5.0),
]
