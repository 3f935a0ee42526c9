// The things that eyes can be stuck on.
import json { Json }
import ../art/anglerfish
import ../art/barreleye
import ../art/blobfish
import ../art/octopus
import ../art/teapot
import ../art/toast
import ./doodle { Doodle }
import ./drawing { Part }
import ./hanging { brow_of, hook_of, hung_parts }
import ./plane { Vector, vector }

// The spring is tied on at `hook_y`, and `brow` is where a pair of eyes looks best.
pub table Creature | title: Str  | hook_y: F64 | brow: (F64, F64) {
  barreleye        | "Barreleye" | -112.0      | (-124.0, -56.0)
  anglerfish       | "Angler"    | -142.0      | (-66.0, -62.0)
  blobfish         | "Blobfish"  | -146.0      | (0.0, -62.0)
  octopus          | "Octopus"   | -156.0      | (0.0, -30.0)
  toast            | "Toast"     | -158.0      | (0.0, -40.0)
  teapot           | "Teapot"    | -160.0      | (0.0, -16.0)
}

pub type Figure = creature(Creature) | doodle(Doodle)

pub Figure is Json

pub fn Figure.parts(self) -> List<Part> {
  match self {
    :creature(:barreleye) => barreleye.parts
    :creature(:anglerfish) => anglerfish.parts
    :creature(:blobfish) => blobfish.parts
    :creature(:octopus) => octopus.parts
    :creature(:toast) => toast.parts
    :creature(:teapot) => teapot.parts
    :doodle(doodle) => hung_parts(doodle)
  }
}

pub fn Figure.title(self) -> Text {
  match self {
    :creature(creature) => creature.title
    :doodle(_) => "Your doodle"
  }
}

pub fn Figure.hook(self) -> Vector {
  match self {
    :creature(creature) => vector(0.0, creature.hook_y)
    :doodle(doodle) => hook_of(doodle)
  }
}

pub fn Figure.brow(self) -> Vector {
  match self {
    :creature(creature) => vector(creature.brow.0, creature.brow.1)
    :doodle(doodle) => brow_of(doodle)
  }
}
