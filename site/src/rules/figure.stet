// The things that eyes can be stuck on.
import json { Json }
import ../art/barreleye
import ./drawing { Part }
import ./plane { Vector, vector }

// The spring is tied on at `hook_y`, and `brow` is where a pair of eyes looks best.
pub table Creature | title: Str  | hook_y: F64 | brow: (F64, F64) {
  barreleye        | "Barreleye" | -112.0      | (-124.0, -56.0)
}

pub type Figure = creature(Creature)

pub Figure is Json

pub fn Figure.parts(self) -> List<Part> {
  match self {
    :creature(:barreleye) => barreleye.parts
  }
}

pub fn Figure.title(self) -> Text {
  match self {
    :creature(creature) => creature.title
  }
}

pub fn Figure.hook(self) -> Vector {
  match self {
    :creature(creature) => vector(0.0, creature.hook_y)
  }
}

pub fn Figure.brow(self) -> Vector {
  match self {
    :creature(creature) => vector(creature.brow.0, creature.brow.1)
  }
}
