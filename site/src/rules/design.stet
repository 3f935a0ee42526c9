// A figure with its eyes on. It's what hangs on the spring, and what a snapshot shows.
import json { Json }
import ./eye { Socket }
import ./face { Face }
import ./figure { Figure }

pub data Design { figure: Figure, face: Face = Face() }

pub Design is Json

pub const first_design = Design {
  figure: :creature(:barreleye),
  face: Face([Socket { x: -170, y: -50, radius: 38 }, Socket { x: -77, y: -62, radius: 47 }]),
}
