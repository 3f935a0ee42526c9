// What the faces say. The places here are shares of the stage, and bubbles.css makes them pixels.
import ../rules/body { stage_size }
import ../rules/chatter { Bubble }
import ../rules/perch { lane_count }
import ../speech
import ./face_color { hue_of }
import ./snapshot { Still }

pub view Bubbles() {
  <div class="bubbles" style.--lanes={lane_count}>
    for bubble in speech.chatter.bubbles key bubble.sighting.number { <Speech bubble={bubble}/> }
  </div>
}

view Speech(bubble: Bubble) {
  (narrow, wide, sighting) = (bubble.perch.narrow, bubble.perch.wide, bubble.sighting)

  <div
    class="bubble"
    style.--lane={bubble.perch.lane}
    class.narrow-below={narrow.is_below}
    class.narrow-leans-left={narrow.lean == :left}
    style.--narrow-x={narrow.tip.x / stage_size}
    style.--narrow-y={narrow.tip.y / stage_size}
    class.wide-at-left={wide.side == :left}
    style.--wide-x={wide.face_middle.x / stage_size}
    style.--wide-y={wide.face_middle.y / stage_size}
    style.--hue={hue_of(sighting.number)}
  >
    <div class="tail"></div>
    <p>
      <strong>{sighting.reading.expression.title}</strong>
      " "
      <Still face={sighting.face}/>
      <span>"{sighting.reading.strength}%"</span>
    </p>
  </div>
}
