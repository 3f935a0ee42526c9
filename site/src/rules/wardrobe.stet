// The eyes of every figure. It's what lasts until the next visit.
import json { Json }
import ./design { Design, first_design }
import ./crowd { Crowd }
import ./figure { Creature, Figure }
import ./refitting { refitted }

// Each creature has a peg of its own, and all doodles share one.
type Peg = creature(Creature) | doodle

fn peg_of(figure: Figure) -> Peg {
  match figure {
    :creature(creature) => :creature(creature)
    :doodle(_) => :doodle
  }
}

// `figure` and `crowd` are what's hanging. They're saved as a Design's are, so a toy that was saved
// as one reads as a wardrobe with nothing put away.
pub type Wardrobe { figure: Figure, crowd: Crowd = Crowd(), put_away: List<Design> = [] }

// design.stet says why it's "face".
pub Wardrobe is Json { crowd as "face" }

pub const first_wardrobe = Wardrobe { figure: first_design.figure, crowd: first_design.crowd }

pub fn Wardrobe.hanging(self) -> Design { Design { figure: @figure, crowd: @crowd } }

fn Wardrobe.on_peg(self, peg: Peg) -> Design? {
  if peg_of(@figure) == peg { return @hanging() }
  @put_away.first_where(it => peg_of(it.figure) == peg)
}

// What was last hung on this figure's peg, if anything was.
pub fn Wardrobe.kept_for(self, figure: Figure) -> Design? {
  claim if result is some(kept) {
    if figure is :creature(_) { kept.figure == figure } else { kept.figure is :doodle(_) }
  }

  @on_peg(peg_of(figure))
}

// The figures that can be picked: the creatures, and then the doodle that was last hung.
pub fn Wardrobe.choices(self) -> List<Figure> {
  // No eyes are kept out of reach, and nor is a size of pupil.
  claim every figure: Figure {
    if @kept_for(figure) is some(kept) { result.has(kept.figure) }
  }

  // Each is the very figure that its peg's eyes are on, so picking it replaces nothing.
  claim every choice in result {
    if @kept_for(choice) is some(kept) { kept.figure == choice }
  }

  creatures = Creature.all.map(creature => Figure.creature(creature))
  creatures + [@on_peg(:doodle)?.figure else return creatures]
}

// Puts away what's hanging, unless `next` takes its peg.
pub fn Wardrobe.hang(edit self, next: Design) {
  claim identical(@hanging(), next) and identical(@kept_for(next.figure), some(next))

  // No other figure's eyes change, except that one doodle replaces another.
  claim every other: Figure {
    other == next.figure
      or (other is :doodle(_) and next.figure is :doodle(_))
      or identical(@kept_for(other), old @kept_for(other))
  }

  @put_away = ([@hanging()] + @put_away).filter(it => peg_of(it.figure) != peg_of(next.figure))
  @figure = next.figure
  @crowd = next.crowd
}

// What Undo goes back to: what was showing, and what was on the one peg that was then changed. It
// isn't the whole wardrobe, which would take back another tab's work on the other pegs.
pub type Checkpoint { pub readonly showing: Design, peg: Peg, on_peg: Design? }

pub fn Wardrobe.checkpoint(self, showing: Design, next: Figure) -> Checkpoint {
  Checkpoint { showing, peg: peg_of(next), on_peg: @kept_for(next) }
}

pub fn Wardrobe.go_back(edit self, checkpoint: Checkpoint) {
  @hang(checkpoint.showing)
  if checkpoint.peg == peg_of(@figure) { return }

  @put_away.retain(it => peg_of(it.figure) != checkpoint.peg)
  if checkpoint.on_peg is some(design) { @put_away.insert(0, design) }
}

// `came_off` counts the eyes that a changed doodle has lost.
pub data Outfit { crowd: Crowd, came_off: Int = 0 }

// The eyes that `figure` hangs with, given what was kept for it.
pub fn outfit_for(figure: Figure, on_peg: Design?) -> Outfit {
  claim if on_peg is none { identical(result, Outfit { crowd: Crowd() }) }
  claim if on_peg is some(kept) and kept.figure == figure {
    identical(result, Outfit { crowd: kept.crowd })
  }

  claim if on_peg is some(kept) and kept.figure is :doodle(before) and figure is :doodle(after) {
    if after.strokes.first() == before.strokes.first() {
      result.crowd.eyes.size + result.came_off == kept.crowd.eyes.size
        and result.crowd.pupil_size == kept.crowd.pupil_size
    } else {
      result.crowd.eyes.is_empty() and result.came_off == 0 and result.crowd.pupil_size == :usual
    }
  }

  bare = Outfit { crowd: Crowd() }
  kept = on_peg else return bare
  if kept.figure == figure { return Outfit { crowd: kept.crowd } }
  if kept.figure is :doodle(before) and figure is :doodle(after) and after.is_version_of(before) {
    crowd = refitted(kept.crowd, before, after)
    return Outfit { came_off: kept.crowd.eyes.size - crowd.eyes.size, crowd }
  }

  bare
}
