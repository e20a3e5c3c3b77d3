// The drawing of a hoop: wood, felt, pegs and thread.
import ./dyes { dye }
import ./game { Seat }
import ./geometry { crossing_points, path_along, peg_point }
import ./hoop { Hoop, wound }
import ./ring { Die, Ring, Strand }

// This marks the starting peg. It's about 20 units wide, and centered on the origin.
pub const star_shape =
  "M0,-10 L2.9,-4 9.5,-3.1 4.8,1.5 5.9,8.1 0,5 -5.9,8.1 -4.8,1.5 -9.5,-3.1 -2.9,-4Z"

// A hoop is drawn in a square that reaches this far from its center.
pub const half_width = 132.0

pub view HoopPicture(
  hoop: Hoop,
  seat: Seat,
  label: Str,
  is_finished: Bool = false,
  children: view(),
) {
  <svg
    class="hoop"
    class.finished={is_finished}
    viewBox="{-half_width} {-half_width} {2.0 * half_width} {2.0 * half_width}"
    role="img"
    aria-label={label}
  >
    <Frame/>
    for i, star in hoop.stars key i {
      <path class="star" d={path_along(hoop.ring, star.strands)} style.color={dye(seat, star)}/>
    }
    for i, point in crossing_points(hoop.ring, hoop.banked_strands()) key i {
      <circle class="bead" cx={point.x} cy={point.y} r="1.1"/>
    }
    <g style.color={dye(seat, hoop.thread)}>
      for i, strand in hoop.thread.strands key i {
        <path class="strand" d={path_along(hoop.ring, [strand])} pathLength="1"/>
        <path class="twist" d={path_along(hoop.ring, [strand])}/>
      }
      <Pegs hoop={hoop}/>
    </g>
    children()
  </svg>
}

// Before the first pick, a perfect star shines on each bare hoop, to show what's wanted. It's a
// solid shape that's well clear of the pegs, so that nobody takes it for strands.
pub view DreamStar(ring: Ring) {
  <path class="dream" d={path_along(ring, perfect_star(ring))} transform="scale(0.45)"/>
}

// On every ring, a run of 4s visits each peg once before it closes.
fn perfect_star(ring: Ring) -> List<Strand> {
  fours: List<Die> = List.filled(ring.pegs, 4)
  wound(fours, ring: ring).strands
}

view Frame() {
  <circle r="120" fill="url(#felt)" stroke="url(#wood)" stroke-width="13"/>
  <circle class="groove" r="120"/>
  <circle class="inner-shadow" r="112.5"/>
}

view Pegs(hoop: Hoop) {
  live start = peg_point(hoop.ring, hoop.thread.start)
  live tip = peg_point(hoop.ring, hoop.thread.tip())

  for peg in 0..hoop.ring.pegs {
    point = peg_point(hoop.ring, peg)
    <circle class="peg" cx={point.x} cy={point.y} r="3.8" fill="url(#brass)"/>
  }
  <circle
    class="tip"
    cx={@tip.x}
    cy={@tip.y}
    r={if hoop.thread.strands.is_empty() { 11 } else { 7 }}
  />
  <path class="start" transform="translate({@start.x} {@start.y})" d={star_shape}/>
}

// Every hoop is painted with these, so the page draws them once.
pub view Materials() {
  <svg class="materials" aria-hidden="true">
    <defs>
      <radialGradient id="felt">
        <stop offset="0" stop-color="#1d2452"/>
        <stop offset="1" stop-color="#0d1029"/>
      </radialGradient>
      <linearGradient id="wood" x2="1" y2="1">
        <stop offset="0" stop-color="#d8a76c"/>
        <stop offset="0.5" stop-color="#9a6638"/>
        <stop offset="1" stop-color="#5f3b1f"/>
      </linearGradient>
      <radialGradient id="brass" cx="0.35" cy="0.3" r="0.8">
        <stop offset="0" stop-color="#fff6d8"/>
        <stop offset="1" stop-color="#8d6c33"/>
      </radialGradient>
    </defs>
  </svg>
}
