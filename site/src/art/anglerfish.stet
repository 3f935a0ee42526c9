import ../rules/drawing { Part, ink, line, oval, patch, shape }

const skin = "#a2527c"
const fin = "#e58a9b"
const fin_ray = "#b35d7c"
const tooth = "#fff6dc"

pub const parts: List<Part> = [
  // The lure, which glows.
  line("M -60 -134 C -80 -214 -190 -226 -226 -160", ink, 13.0),
  line("M -60 -134 C -80 -214 -190 -226 -226 -160", fin, 5.0),
  patch(oval(-232, -140, 44, 44), "#fff3a0", opacity: 0.18),
  patch(oval(-232, -140, 32, 32), "#fff3a0", opacity: 0.3),
  shape(oval(-232, -140, 20, 22), "#fff3a0"),

  // The fins and the body.
  shape(
    "M 160 -20 C 200 -70 236 -84 258 -76 C 278 -30 278 50 256 92 C 228 96 196 78 160 38 Z",
    fin,
  ),
  line("M 190 -8 L 246 -50 M 194 10 L 256 8 M 190 28 L 244 68", fin_ray, 4.0),
  shape("M 50 -126 L 92 -170 L 102 -126 L 144 -140 L 138 -96 L 176 -94 L 150 -44 Z", fin),
  shape(
    "M -196 -14 C -176 -104 -100 -148 -14 -146 C 84 -142 150 -74 182 -16 L 182 36 C 140 120 60 166 -40 164 C -140 162 -214 110 -228 34 Z",
    skin,
  ),
  patch(
    "M -150 130 C -50 160 90 130 178 34 C 138 118 60 162 -40 161 C -84 160 -120 150 -150 130 Z",
    "#823e66",
  ),
  patch(oval(76, -70, 12, 10), "#c377a0"),
  patch(oval(108, -40, 8, 7), "#c377a0"),
  patch(oval(72, -34, 6, 6), "#c377a0"),

  // The underbite.
  shape("M -196 -8 C -130 16 -50 22 16 14 C 0 96 -140 136 -228 34 Z", "#3a1233"),
  shape(
    "M -176 -2 L -162 36 L -150 5 Z M -126 10 L -110 52 L -98 14 Z M -70 17 L -58 52 L -44 18 Z M -22 17 L -14 42 L -2 16 Z",
    tooth,
  ),
  shape(
    "M -222 42 L -222 -24 L -198 62 Z M -190 68 L -182 16 L -164 82 Z M -150 87 L -136 36 L -122 93 Z M -100 94 L -84 50 L -72 88 Z M -52 81 L -36 50 L -28 69 Z",
    tooth,
  ),
  shape("M 62 48 C 100 28 140 44 146 76 C 126 106 82 98 62 48 Z", fin),
  line("M 80 54 L 126 62 M 80 62 L 114 84", fin_ray, 4.0),
]
