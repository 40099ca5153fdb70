// The two trails: a thin one for the hand's pitch, and a glowing one for the pitch heard.
import ../rules/field
import ../rules/motion { GestureKind }
import ../rules/trail { Point, Trail }
import ../state/settings

pub view Trails(shown: Trail) {
  key = settings.scale.key

  <svg
    class="trails"
    viewBox="0 0 {trail.length} {field.height}"
    preserveAspectRatio="none"
    aria-hidden="true"
  >
    for i, stroke in shown.heard_strokes(key) key i {
      <g class="is-{stroke.kind.name}">
        <polygon class="glow" points={points_text(stroke.glow)}/>
        <polyline class="heard" points={points_text(stroke.line)}/>
      </g>
    }
    for i, line in shown.hand_lines(key) key i {
      <polyline class="hand" points={points_text(line)}/>
    }
  </svg>
}

fn points_text(points: [Point]) -> Text { points.map(point => "{point.x},{point.y}").join(" ") }

pub view Legend() {
  <p class="legend">
    <span class="swatch thin">"Hand"</span>
    <span>"Heard:"</span>
    for kind in GestureKind.all {
      <span class="swatch is-{kind.name}">{kind.label.lower_ascii()}</span>
    }
    <span class="swatch take">"take"</span>
  </p>
}
