// A sign the right way up, as it's shown among the choices.
import ../rules/sign { Sign, Tube }

// The tubes in `marked` pulse, to show how this sign differs from another.
pub view SignPicture(sign: Sign, marked: List<Tube> = []) {
  <svg class="sign" viewBox="-3050 -1800 6100 3600" aria-hidden="true">
    for i, tube in sign.tubes key i {
      points = points_of(tube)
      <g
        class="tube"
        class.marked={marked.has(tube)}
        stroke="rgb({tube.color.r} {tube.color.g} {tube.color.b})"
      >
        <polyline class="halo" points={points}/>
        <polyline class="glass" points={points}/>
      </g>
    }
  </svg>
}

fn points_of(tube: Tube) -> Text { tube.points.map(point => "{point.x},{point.y}").join(" ") }
