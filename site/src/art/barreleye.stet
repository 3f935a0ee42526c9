import ../rules/drawing { Part, ink, line, oval, patch, shape }

const fin = "#7fa6d6"
const fin_ray = "#4d6fa8"

const dome =
  "M -246 22 C -256 -80 -196 -152 -112 -150 C -44 -148 2 -96 6 -20 C -60 30 -170 46 -246 22 Z"

pub const parts: List<Part> = [
  // The tail and the far fins.
  shape(
    "M 186 -18 C 216 -52 246 -86 280 -94 C 272 -52 262 -16 250 8 C 262 36 272 70 278 108 C 244 100 214 68 186 38 Z",
    fin,
  ),
  line("M 204 -6 L 258 -62 M 208 8 L 238 8 M 204 24 L 256 78", fin_ray, 4.0),
  shape("M 56 -86 C 76 -136 118 -162 160 -154 C 148 -112 152 -76 162 -40 Z", fin),
  line("M 84 -88 L 112 -136 M 112 -76 L 136 -134", fin_ray, 4.0),
  shape("M 104 84 C 130 118 160 130 188 124 C 176 98 172 72 174 46 Z", fin),

  // The body, and its scales.
  shape(
    "M -256 40 C -240 0 -120 -10 -70 -50 C -50 -70 -40 -100 -30 -118 C 60 -108 146 -66 200 -22 C 206 0 206 20 200 40 C 130 100 30 130 -70 124 C -156 118 -240 92 -256 40 Z",
    "#56608f",
  ),
  patch(
    "M -236 70 C -120 104 60 104 198 30 C 130 98 30 126 -70 121 C -140 116 -206 98 -236 70 Z",
    "#414a75",
  ),
  line(
    "M 40 -76 Q 62 -56 40 -36 Q 62 -16 40 4 Q 62 24 40 44 M 80 -56 Q 102 -36 80 -16 Q 102 4 80 24 Q 102 44 80 64 M 120 -36 Q 140 -16 120 4 Q 140 24 120 44 M 158 -16 Q 176 4 158 24",
    "#7d89bd",
    4.0,
  ),

  // The clear head, with the two green barrels that are its real eyes.
  patch(dome, "#1d6f8c", opacity: 0.75),
  shape("M -208 -44 L -200 30 Q -170 40 -138 32 L -132 -44 Z", "#3fb56b"),
  shape(oval(-170, -46, 38, 32), "#a5f07a"),
  shape("M -120 -56 L -114 28 Q -76 26 -42 6 L -34 -56 Z", "#3fb56b"),
  shape(oval(-77, -58, 43, 36), "#a5f07a"),
  patch(dome, "#a8f0ff", opacity: 0.2),
  line(dome, "#c4f4ff", 4.0, opacity: 0.9),
  line("M -222 -66 C -210 -102 -180 -128 -142 -134", "#ffffff", 7.0, opacity: 0.7),

  // The nostrils that everyone takes for eyes, the small sad mouth, the gill and the near fin.
  patch(oval(-222, 46, 7, 6), ink),
  patch(oval(-192, 53, 8, 7), ink),
  line("M -226 74 Q -204 68 -184 88", ink, 5.0),
  line("M -66 36 Q -44 70 -72 104", ink, 4.0, opacity: 0.6),
  shape("M -24 62 C 30 62 100 110 112 176 C 50 184 -14 136 -24 62 Z", fin),
  line("M -4 80 L 84 152 M -6 94 L 48 156", fin_ray, 4.0),
]
