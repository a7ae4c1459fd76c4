// The drop, and the record of where it went.
import ../rules/geometry { Vector }
import ./paths

pub view Bead(at: Vector, is_liquid: Bool) {
  <g class="bead" class.liquid={is_liquid} transform="translate({paths.point(at)})">
    <circle class="halo" r="17"/>
    <circle class="water" r="7.5"/>
    <circle class="glint" cx="-2.4" cy="-2.8" r="2"/>
  </g>
}

pub view Trail(path: [Vector]) {
  <path class="trail" d={paths.through(path.chunks(4).map(steps => steps[steps.size - 1]))}/>
}

// The stems that stood at the last sunrise, to amend the plan by.
pub view AsBuilt(stems: [(Vector, Vector)], path: [Vector]) {
  end = path[path.size - 1]

  <g class="as-built">
    <path class="stems" d={stems.map(((from, to)) => paths.through([from, to])).join("")}/>
    <Trail path={path}/>
    <path class="end" d="M{paths.point(end)}m-6 -6l12 12m0 -12l-12 12"/>
  </g>
}
