// What the faces say. The places here are shares of the stage, and bubbles.css makes them pixels.
import ../rules/body { stage_size }
import ../rules/chatter { Bubble }
import ../rules/perch { lane_count }
import ../speech
import ./snapshot { Still }
import ./tank { hue_of }

pub view Bubbles() {
  <div class="bubbles" style.--lanes={lane_count}>
    for bubble in speech.chatter.bubbles key bubble.sighting.number { <Speech bubble={bubble}/> }
  </div>
}

view Speech(bubble: Bubble) {
  (perch, sighting) = (bubble.perch, bubble.sighting)

  <div
    class="bubble"
    class.below={perch.is_below}
    class.leans-left={perch.leans_left}
    class.goes-left={perch.goes_left}
    style.--lane={perch.lane}
    style.--x={perch.tip.x / stage_size}
    style.--y={perch.tip.y / stage_size}
    style.--middle-y={perch.middle_y / stage_size}
    style.--hue={hue_of(sighting.number)}
  >
    <div class="tail"></div>
    <p>
      <strong>{sighting.reading.expression.title}</strong>
      " "
      <Still face={sighting.face}/>
      <span>"{sighting.reading.strength}%"</span>
    </p>
  </div>
}
