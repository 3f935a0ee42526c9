// The eyes of every figure. It's what lasts until the next visit.
import json { Json }
import ./design { Design, first_design }
import ./crowd { Crowd }
import ./figure { Creature, Figure }
import ./refitting { refitted }

// Each creature has a peg of its own, and all doodles share one.
type Peg = creature(Creature) | doodle

fn peg_of(figure: Figure) -> Peg {
  match figure {
    :creature(creature) => :creature(creature)
    :doodle(_) => :doodle
  }
}

// `figure` and `crowd` are what's hanging. They're saved as a Design's are, so a toy that was saved
// as one reads as a wardrobe with nothing put away.
pub type Wardrobe { figure: Figure, crowd: Crowd = Crowd(), put_away: List<Design> = [] }

pub Wardrobe is Json { crowd as "face" }

pub const first_wardrobe = Wardrobe { figure: first_design.figure, crowd: first_design.crowd }

pub fn Wardrobe.hanging(self) -> Design { Design { figure: @figure, crowd: @crowd } }

// What was last hung on this figure's peg. If nothing was, it's the figure with no eyes.
pub fn Wardrobe.kept_for(self, figure: Figure) -> Design {
  claim if figure is :creature(_) { result.figure == figure } else { result.figure is :doodle(_) }

  if peg_of(@figure) == peg_of(figure) { return @hanging() }
  @put_away.first_where(it => peg_of(it.figure) == peg_of(figure)) else Design { figure }
}

fn Wardrobe.last_doodle(self) -> Figure? {
  if @figure is :doodle(_) { return @figure }
  @put_away.first_where(it => peg_of(it.figure) == :doodle)?.figure
}

// The figures that can be picked: the creatures, and then the doodle that was last hung.
pub fn Wardrobe.choices(self) -> List<Figure> {
  // No eyes are kept out of reach, and nor is a size of pupil.
  claim every figure: Figure {
    kept = @kept_for(figure)
    result.has(kept.figure) or identical(kept, Design { figure })
  }

  // Each is the very figure that its peg's eyes are on, so picking it replaces nothing.
  claim every choice in result { @kept_for(choice).figure == choice }

  creatures = Creature.all.map(creature => Figure.creature(creature))
  creatures + [@last_doodle() else return creatures]
}

// Puts away what's hanging, unless `next` takes its peg.
pub fn Wardrobe.hang(edit self, next: Design) {
  claim identical(@hanging(), next) and identical(@kept_for(next.figure), next)

  // No other figure's eyes change, except that one doodle replaces another.
  claim every other: Figure {
    other == next.figure
      or (other is :doodle(_) and next.figure is :doodle(_))
      or identical(@kept_for(other), old @kept_for(other))
  }

  @put_away = ([@hanging()] + @put_away).filter(it => peg_of(it.figure) != peg_of(next.figure))
  @figure = next.figure
  @crowd = next.crowd
}

// What hanging a figure takes the place of. For the first doodle, that's an empty peg.
pub type Replaced = design(Design) | no_doodle

pub fn Wardrobe.replaced_by(self, figure: Figure) -> Replaced {
  if figure is :doodle(_) and @last_doodle() is none { return :no_doodle }
  :design(@kept_for(figure))
}

// Hangs `earlier` again, with a peg put back as it was.
pub fn Wardrobe.go_back(edit self, earlier: Design, replaced: Replaced) {
  if replaced is :design(design) { @hang(design) }
  @hang(earlier)
  if replaced is :no_doodle { @put_away.retain(it => peg_of(it.figure) != :doodle) }
}

// `came_off` counts the eyes that a changed doodle has lost.
pub data Outfit { crowd: Crowd, came_off: Int = 0 }

// The eyes that `figure` hangs with, given what was kept for it.
pub fn outfit_for(figure: Figure, kept: Design) -> Outfit {
  claim if kept.figure == figure { identical(result, Outfit { crowd: kept.crowd }) }
  claim if kept.figure is :doodle(before) and figure is :doodle(after) {
    if after.strokes.first() == before.strokes.first() {
      result.crowd.eyes.size + result.came_off == kept.crowd.eyes.size
        and result.crowd.pupil_size == kept.crowd.pupil_size
    } else {
      result.crowd.eyes.is_empty() and result.came_off == 0 and result.crowd.pupil_size == :usual
    }
  }

  if kept.figure == figure { return Outfit { crowd: kept.crowd } }
  if kept.figure is :doodle(before) and figure is :doodle(after) and after.is_version_of(before) {
    crowd = refitted(kept.crowd, before, after)
    return Outfit { came_off: kept.crowd.eyes.size - crowd.eyes.size, crowd }
  }

  Outfit { crowd: Crowd() }
}
