import ./ring { Die }

// The pips' places on a grid of three by three, counted across and then down.
table pips(die: Die) -> List<Int> {
  1    => [4]
  2    => [2, 6]
  3    => [2, 4, 6]
  4    => [0, 2, 6, 8]
  5    => [0, 2, 4, 6, 8]
  else => [0, 2, 3, 5, 6, 8]
}

// A die for use inside an SVG. It's 20 units wide, and centered on the origin.
pub view DieShape(die: Die) {
  <rect class="face" x="-10" y="-10" width="20" height="20" rx="4.2"/>
  for place in pips(die) {
    <circle class="pip" cx={(place % 3 - 1) * 5} cy={(place / 3 - 1) * 5} r="1.85"/>
  }
}

pub view DieFace(die: Die) {
  <svg viewBox="-10 -10 20 20" aria-hidden="true"><DieShape die={die}/></svg>
}
