import ../rules/drawing { Part, line, oval, patch, shape }

const skin = "#f5b3b0"
const fold = "#d98589"

pub const parts: List<Part> = [
  // The fins and the body.
  shape("M -170 60 C -226 44 -262 76 -264 118 C -232 134 -186 128 -160 108 Z", "#e8989b"),
  shape("M 170 60 C 226 44 262 76 264 118 C 232 134 186 128 160 108 Z", "#e8989b"),
  line(
    "M -206 80 L -244 100 M -202 102 L -228 116 M 206 80 L 244 100 M 202 102 L 228 116",
    "#c47076",
    4.0,
  ),
  shape(
    "M 0 -150 C 100 -152 160 -90 180 -10 C 192 40 222 80 204 120 C 180 164 80 156 0 158 C -80 156 -180 164 -204 120 C -222 80 -192 40 -180 -10 C -160 -90 -100 -152 0 -150 Z",
    skin,
  ),
  patch(
    "M -200 118 C -120 146 120 146 200 118 C 176 160 80 153 0 155 C -80 153 -176 160 -200 118 Z",
    "#e59a9c",
  ),
  line("M -112 -96 C -96 -116 -72 -128 -46 -132", "#ffe1dc", 9.0),
  patch(oval(-144, 30, 26, 16), "#f08f96", opacity: 0.7),
  patch(oval(144, 30, 26, 16), "#f08f96", opacity: 0.7),

  // The frown, and the nose that droops over it.
  shape(
    "M -136 108 C -110 40 110 40 136 108 C 140 126 120 130 108 118 C 60 86 -60 86 -108 118 C -120 130 -140 126 -136 108 Z",
    "#e27f89",
  ),
  line("M -122 112 C -80 62 80 62 122 112", "#7c3448", 5.0),
  shape("M -26 -30 C -34 4 -60 24 -54 56 C -46 96 46 96 54 56 C 60 24 34 4 26 -30", "#f7bfba"),
  patch(oval(-18, 40, 12, 17), "#ffe1dc"),
  line("M -166 66 Q -162 88 -152 98 M 166 66 Q 162 88 152 98", fold, 4.0),
]
