// The things that eyes can be stuck on.
import json { Json }
import ../art/barreleye
import ./drawing { Part }
import ./plane { Vector, vector }

// `hook_y` is how far above its middle the spring is tied on.
pub table Creature | title: Str  | hook_y: F64 | fact: Str {
  barreleye        | "Barreleye" | -112.0      | "Its head is clear, and its real eyes are the green barrels inside."
}

pub type Figure = creature(Creature)

pub Figure is Json

pub fn Figure.parts(self) -> List<Part> {
  match self {
    :creature(:barreleye) => barreleye.parts
  }
}

pub fn Figure.title(self) -> Text {
  match self {
    :creature(creature) => creature.title
  }
}

pub fn Figure.hook(self) -> Vector {
  match self {
    :creature(creature) => vector(0.0, creature.hook_y)
  }
}
