import ../rules/score { Score }
import ../state/knots
import ../state/session
import ../state/workspace { Workspace }
import ../text/numbers { exact }
import ./plane { Plane }

// A press has to travel this many pixels to be a drag, so that selecting a knot doesn't move it.
const least_travel = 3.0

data Grip { pointer: Int, client_x: F64, pixel: F64, has_moved: Bool = false }

pub view KnotHandle(score: Score, plane: Plane) {
  var grip: Grip? = none
  live knot = score.knot
  live is_held = session.dragged?.id == @knot.id
  live joint = session.study.model.joint_at(@knot)
  live x = plane.x.pixel(@knot.x)
  live y = plane.y.pixel(session.study.curve.at(@knot.x)).clamp(plane.y.end + 10.0, plane.y.start)

  fn grab(press: PointerEvent) {
    claim Workspace.new never called  // So the split stays fixed.

    if press.button != 0 { return }
    @grip = Grip { pointer: press.id, client_x: press.client_x, pixel: @x }
    session.end_drag()
    session.begin_drag(@knot)
  }

  fn is_held_by(pointer: PointerEvent) -> Bool { @is_held and @grip?.pointer == pointer.id }

  fn follow(pointer: PointerEvent) {
    claim Workspace.new never called

    held = @grip else return
    travel = pointer.client_x - held.client_x
    if not held.has_moved and travel.abs() < least_travel { return }
    @grip = Grip { ..held, has_moved: true }
    session.drag_to(knots.snapped(plane.x.value(held.pixel + travel)))
  }

  fn obey(press: KeyEvent) {
    if press.alt or press.ctrl or press.meta { return }
    steps = if press.shift { 1 } else { 10 }
    match press.key {
      "ArrowLeft" | "ArrowDown" => knots.nudge(@knot, -steps)
      "ArrowRight" | "ArrowUp" => knots.nudge(@knot, steps)
      "Delete" | "Backspace" => knots.remove(@knot.id)
      else => return
    }

    press.prevent_default()
  }

  <g
    class="knot {score.verdict.name}"
    class.selected={session.selected == @knot.id}
    role="slider"
    tabindex="0"
    aria-label="Knot {@knot.letter()}"
    aria-valuemin={knots.least_x}
    aria-valuemax={knots.most_x}
    aria-valuenow={@knot.x}
    aria-valuetext="{exact(@knot.x)}, {@joint.label}, {score.verdict.label}"
    on.focus={session.select(@knot.id)}
    on.keydown={obey(event)}
    on.pointerdown={grab(event)}
    on.pointermove={if is_held_by(event) { follow(event) }}
    on.pointerup={if is_held_by(event) { session.end_drag() }}
    on.pointercancel={if is_held_by(event) { session.cancel_drag() }}
  >
    <rect
      class="reach"
      x={@x - 12.0}
      y={plane.y.end}
      width="24"
      height={plane.y.start - plane.y.end}
    />
    <line class="guide" x1={@x} x2={@x} y1={plane.y.end} y2={plane.y.start}/>
    <text class="place" x={@x} y={plane.y.start - 7.0}>{exact(@knot.x)}</text>
    // On a phone the cards are out of sight, so the verdict is on the chart too.
    if session.selected == @knot.id {
      <text
        class="tag"
        x={min(@x, plane.x.end - 45.0)}
        y={if @y < 50.0 { @y + 36.0 } else { 14.0 }}
      >
        {score.verdict.label}
      </text>
    }
    <g transform="translate({@x} {@y})">
      <circle class="halo" r="21"/>
      match @joint {
        :smooth => <circle class="bead" r="12"/>
        :sharp => <polygon class="bead" points="0,-15 15,0 0,15 -15,0"/>
      }
      <text class="letter" y="4.5">{@knot.letter()}</text>
    </g>
  </g>
}
