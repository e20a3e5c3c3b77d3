// A chart of the whole game. A solid line is what a player had banked after each pick, and the
// shading above it is what they had at risk.
import ./game { Game, Seat, picks_per_game }
import ./record { Record }

const pick_width = 5
const width = picks_per_game * pick_width
const height = 100

data Standing { banked: Int, with_risk: Int }

fn standings(record: Record, seat: Seat) -> List<Standing> {
  var game = Game(record.ring, record.rolls), found = List<Standing>()
  for pick in record.picks {
    if not game.pick(pick) { continue }
    hoop = game.hoop(seat)
    found.push(Standing { banked: hoop.score(), with_risk: hoop.score() + hoop.at_risk() })
  }

  found
}

// A path that steps up or down at each pick that changes the points.
fn staircase(points: [Int], top: Int) -> Text {
  var path = "M0,{height}", previous = 0
  for i, now in points {
    if now != previous {
      path.add(" H{i * pick_width} V{height - now * height / top}")
    }

    previous = now
  }

  "{path} H{width}"
}

pub view Race(record: Record) {
  live lines = Seat.all.map(seat => standings(record, seat))
  live highest = @lines.flat_map(line => line.map(it => it.with_risk)).max() else 0
  live top = max(@highest.ceil_div(10), 1) * 10

  <figure class="race">
    <svg
      viewBox="-26 -8 {width + 28} {height + 28}"
      role="img"
      aria-label="The points after each pick"
    >
      <path class="grid" d="M0,0 H{width} M0,{height / 2} H{width} M0,{height} H{width}"/>
      for half in 0..=2 {
        <text x="-6" y={height - half * height / 2 + 4} text-anchor="end">"{@top * half / 2}"</text>
      }
      <text y={height + 16}>"First pick"</text>
      <text x={width} y={height + 16} text-anchor="end">"Last pick"</text>
      for seat in Seat.all {
        <Line seat={seat} line={@lines[Int(seat)]} top={@top}/>
      }
    </svg>
    <figcaption>"Lines are banked. Shading was at risk."</figcaption>
  </figure>
}

view Line(seat: Seat, line: [Standing], top: Int) {
  live banked = staircase(line.map(it => it.banked), top)
  live with_risk = staircase(line.map(it => it.with_risk), top)

  <g class="seat-{seat.name}">
    <path class="risked" d="{@with_risk} V{height} Z {@banked} V{height} Z" fill-rule="evenodd"/>
    <path class="kept" d={@banked}/>
  </g>
}
