// A keepsake as a picture to download. Threads that snapped or never closed show faintly
// behind the others, so even a player who banked nothing has something to keep.
import markup
import ./dyes { dye }
import ./game { Seat }
import ./geometry { Point, crossing_points, path_along, peg_point }
import ./hoop { Hoop }
import ./keepsake { Keepsake }
import ./ring { Ring }
import ./thread { Thread }
import ./words

pub fn file_name(keepsake: Keepsake) -> Text {
  "peg-star-{keepsake.name().lower_ascii()}-{keepsake.hoop().score()}.svg"
}

pub fn svg(keepsake: Keepsake) -> Text {
  hoop = keepsake.hoop()
  picture: Html = """
    <svg xmlns="http://www.w3.org/2000/svg" viewBox="-135 -135 270 340" width="810" height="1020">
      <radialGradient id="sky" cy="0.4" r="0.7">
        <stop offset="0" stop-color="#262c63"/><stop offset="1" stop-color="#0b0d22"/>
      </radialGradient>
      <filter id="glow"><feGaussianBlur stdDeviation="2.5"/></filter>
      <rect x="-135" y="-135" width="270" height="340" fill="url(#sky)"/>
      <g fill="none" stroke="#b9854f"><circle r="112" stroke-width="1.6"/><circle r="116" stroke-width="0.4"/></g>
      <g id="loose" fill="none" stroke-width="0.5" opacity="{if hoop.stars.is_empty() { 80 } else { 20 }}%">{paths(hoop.ring, keepsake.seat, hoop.snapped + [hoop.thread])}</g>
      <g fill="none" stroke-width="2" filter="url(#glow)">{paths(hoop.ring, keepsake.seat, hoop.stars)}</g>
      <g id="stars" fill-opacity="0.1" fill-rule="evenodd" stroke-linejoin="round">{paths(hoop.ring, keepsake.seat, hoop.stars, is_filled: true)}</g>
      <g id="crossings" fill="#fff">{banked_crossings(hoop)}</g>
      <g id="pegs" fill="#efd9a0">{pegs(hoop.ring)}</g>
      <g font-family="Palatino, Georgia, serif" text-anchor="middle" fill="#b4b9da">
        <text y="152" font-size="24" fill="#f7efdd">{keepsake.name()}</text>
        <text y="170" font-size="9" fill="#ffd470">{words.points(hoop.score())} · {words.breakdown(hoop)}</text>
        <text y="187" font-size="7">{keepsake.credit()} · Peg Star Dice</text>
      </g>
    </svg>
    """
  picture.xml()
}

fn paths(ring: Ring, seat: Seat, threads: [Thread], is_filled: Bool = false) -> List<Html> {
  var shapes = List<Html>()
  for thread in threads {
    if thread.strands.is_empty() { continue }
    (path, color) = (path_along(ring, thread.strands), dye(seat, thread))
    fill: Literal = if is_filled { color } else { "none" }
    shapes.push("<path d='{path}' stroke='{color}' fill='{fill}'/>")
  }

  shapes
}

fn banked_crossings(hoop: Hoop) -> List<Html> {
  crossing_points(hoop.ring, hoop.banked_strands()).map(point => dot(point, 1.0))
}

fn pegs(ring: Ring) -> List<Html> {
  List.filled_by(ring.pegs, peg => dot(peg_point(ring, peg), 2.6))
}

fn dot(center: Point, radius: F64) -> Html {
  "<circle cx='{center.x.to_fixed(1)}' cy='{center.y.to_fixed(1)}' r='{radius.to_fixed(1)}'/>"
}
