// What plays over a hoop just after a move: sparks at the crossings, a burst, or a falling thread.
import ./dyes { dye, tone }
import ./game { Move }
import ./geometry { crossing_point, path_along }
import ./hoop { Hoop }

pub view Flourish(hoop: Hoop, move: Move) {
  live step = move.step

  <g class="flourish {tone(@step.outcome)}">
    for i, other in @step.crossed key i {
      point = crossing_point(hoop.ring, @step.strand, other)
      <circle
        class="spark"
        cx={point.x}
        cy={point.y}
        r="3"
        style.animation-delay="{150 + i * 60}ms"
      />
    }
    match @step.outcome {
      :winds => if not @step.crossed.is_empty() { <text>"+{@step.crossed.size}"</text> }
      :closes(banked, _) => {
        for angle in 0..360 by 15 {
          <path class="ray" d="M0,-25 V-108" transform="rotate({angle})"/>
        }
        <text>"★ {banked}"</text>
      }
      :snaps(_) => {
        <FallingThread hoop={hoop} move={move}/>
        <text>"Snap!"</text>
      }
    }
  </g>
}

view FallingThread(hoop: Hoop, move: Move) {
  thread = hoop.snapped.last() else return

  <g style.color={dye(move.seat, thread)}>
    for i, strand in thread.strands key i {
      <path class="scrap" d={path_along(hoop.ring, [strand])}/>
    }
  </g>
}
