// A dumbo octopus, which swims by flapping the fins that look like ears.
import ../rules/drawing { Part, ink, line, oval, patch, shape }

const skin = "#ffa45c"
const blush = "#ff7d62"

pub const parts: List<Part> = [
  // The ears.
  shape("M -104 -108 C -140 -170 -214 -176 -226 -128 C -232 -80 -170 -52 -122 -62 Z", skin),
  shape("M 104 -108 C 140 -170 214 -176 226 -128 C 232 -80 170 -52 122 -62 Z", skin),
  patch(oval(-178, -116, 28, 24), blush),
  patch(oval(178, -116, 28, 24), blush),

  // The far arms, and then the head and the near ones.
  shape(
    "M -170 100 C -170 170 -120 186 -100 150 C -80 196 -20 196 0 156 C 20 196 80 196 100 150 C 120 186 170 170 170 100 Z",
    "#e06a4e",
  ),
  shape(
    "M 0 -160 C 90 -160 142 -96 144 -14 C 146 40 170 70 214 84 C 236 106 196 142 150 118 C 150 164 84 172 56 130 C 36 176 -36 176 -56 130 C -84 172 -150 164 -150 118 C -196 142 -236 106 -214 84 C -170 70 -146 40 -144 -14 C -142 -96 -90 -160 0 -160 Z",
    skin,
  ),
  line(
    "M -150 118 Q -130 100 -122 76 M -56 130 Q -48 112 -48 94 M 56 130 Q 48 112 48 94 M 150 118 Q 130 100 122 76",
    "#d9713c",
    5.0,
  ),
  line("M -88 -106 C -74 -126 -54 -138 -32 -142", "#ffd9ae", 9.0),
  patch(oval(52, -122, 10, 8), "#ffc68c"),
  patch(oval(80, -102, 7, 6), "#ffc68c"),

  // The cheeks and the mouth.
  patch(oval(-98, 32, 22, 14), blush),
  patch(oval(98, 32, 22, 14), blush),
  line("M -20 42 Q 0 60 20 42", ink, 6.0),
]
