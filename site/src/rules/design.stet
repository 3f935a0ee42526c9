// A figure with its eyes on. It's what hangs on the spring.
import json { Json }
import ./eye { Socket }
import ./crowd { Crowd }
import ./figure { Figure }

pub data Design { figure: Figure, crowd: Crowd = Crowd() }

// The first versions took all of a figure's eyes as one face, and saved them under that name. It's
// kept so that what they saved still opens, and so that they can open what this one saves.
pub Design is Json { crowd as "face" }

pub const first_design = Design {
  figure: :creature(:barreleye),
  crowd: Crowd([Socket { x: -170, y: -50, radius: 38 }, Socket { x: -77, y: -62, radius: 47 }]),
}
