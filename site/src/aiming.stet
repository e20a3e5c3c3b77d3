// The marks that show on a hoop where the dice lead, and what one of them would do.
import ./die_face { DieShape }
import ./dyes { dye, tone }
import ./game { Seat }
import ./geometry { crossing_point, path_along, peg_point }
import ./hints
import ./hoop { Hoop, Step }
import ./hoop_picture { half_width, star_shape }
import ./preview
import ./session
import ./turns

const rim_radius = 121.0
const rim_scale = 0.85
const touch_radius = 26.0

// How far a rim die's touch area moves in, so as not to take taps from what's next to the hoop.
fn touch_shift(from_center: F64) -> F64 {
  furthest = half_width - touch_radius * rim_scale
  (from_center.clamp(-furthest, furthest) - from_center) / rim_scale
}

// A small die on the rim beside each peg that's in reach. These are for the pointer alone, since
// the keyboard has the tray.
pub view Landings(seat: Seat) {
  live is_choosing = session.current.turn() == seat and not session.is_rivals_turn

  for option in hints.options(session.current, seat, preview.nudge) {
    point = peg_point(session.record.ring, option.step.strand.to, radius: rim_radius)
    <g class={tone(option.step.outcome)} class.waiting={not @is_choosing}>
      if @is_choosing {
        <path class="route" d={path_along(session.record.ring, [option.step.strand])}/>
      }
      <g
        class="landing"
        role="presentation"
        class.passed-over={@is_choosing and preview.step is some(aimed) and aimed != option.step}
        transform="translate({point.x} {point.y}) scale({rim_scale})"
        on.pointermove={if @is_choosing { preview.aim_on_rim(option.slot) }}
        on.pointerleave={preview.drop_rim_aim()}
        on.click={if @is_choosing { turns.pick_for_person(option.slot) }}
      >
        <circle
          cx={touch_shift(point.x)}
          cy={touch_shift(point.y)}
          r={touch_radius}
          fill="transparent"
        />
        <DieShape die={option.step.die}/>
      </g>
    </g>
  }
}

pub view Aim(hoop: Hoop, seat: Seat, step: Step) {
  <g class="aim {tone(step.outcome)}">
    <path class="aimed" d={path_along(hoop.ring, [step.strand])}/>
    for i, other in step.crossed key i {
      point = crossing_point(hoop.ring, step.strand, other)
      <circle class="crossing" cx={point.x} cy={point.y} r="3.2"/>
    }
    for count in 1..=step.die {
      peg = hoop.ring.after(step.strand.from, u8(count))
      point = peg_point(hoop.ring, peg)
      <g class="skipped" transform="translate({point.x} {point.y})">
        // The starting peg's star grows to hold its count.
        if peg == hoop.thread.start {
          <path d={star_shape} style.color={dye(seat, hoop.thread)}/>
        } else {
          <circle r="6.5"/>
        }
        <text y="3">"{count}"</text>
      </g>
    }
  </g>
}
