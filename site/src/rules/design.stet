// A figure with its eyes on. It's what hangs on the spring.
import json { Json }
import ./eye { Socket }
import ./crowd { Crowd }
import ./figure { Figure }

pub data Design { figure: Figure, crowd: Crowd = Crowd() }

pub Design is Json { crowd as "face" }

pub const first_design = Design {
  figure: :creature(:barreleye),
  crowd: Crowd([Socket { x: -170, y: -50, radius: 38 }, Socket { x: -77, y: -62, radius: 47 }]),
}
