// The clear top layer, which takes the engineer's hand while the plan is being drawn.
import ../panels/fields
import ../rules/geometry { Spot }
import ../state/hand
import ./layers { Layer, scale_of, spot_of }

// The pointer's reach follows the size of the drawing, within limits that are in millimetres.
const reach_in_pixels = 13.0
const least_reach = 14
const most_reach = 40

pub view Surface() {
  // The pointer that's drawing. A second finger mustn't take over the first one's stroke.
  var pointer: Int? = none

  // Where the keyboard is pointing.
  var sight = Spot(100, 100)

  fn press(event: PointerEvent) {
    if event.button != 0 or (@pointer is not none and hand.is_holding) { return }
    @pointer = event.id
    await fields.leave()
    reach = (reach_in_pixels * scale_of(event)).to_int_clamped(least_reach, most_reach)
    hand.press(spot_of(event), reach)
  }

  fn steer(event: KeyEvent) {
    (right, down) = direction_of(event.key) else return
    event.prevent_default()
    step = if event.shift { 1 } else { 10 }
    @sight = Spot.nearest(@sight.x + right * step, @sight.y + down * step)
    hand.drag_to(@sight)
  }

  // Scratching and moving take one press to begin and another to end.
  fn use_tool(event: KeyEvent) {
    event.prevent_default()
    if event.repeat { return }
    if hand.is_holding { return hand.release() }
    hand.press(@sight, least_reach)
    if hand.subject != :journey and hand.tool is :dust | :erase { hand.release() }
  }

  <Layer
    id="glass"
    role="application"
    aria-label="The glass. The arrow keys move the sight, and Enter uses the instrument."
    tabindex="0"
    on.pointerdown={await press(event)}
    on.pointermove={if @pointer == event.id { hand.drag_to(spot_of(event)) }}
    on.pointerup={
      if @pointer != event.id { return }
      @pointer = none
      hand.release()
    }
    on.pointercancel={
      if @pointer != event.id { return }
      @pointer = none
      hand.cancel()
    }
    on.keydown={if event.key == "Enter" { use_tool(event) } else { steer(event) }}
    on.blur={hand.cancel()}
  >
    <path class="sight" d="M{@sight.x} {@sight.y}m-20 0h14m12 0h14m-20 -20v14m0 12v14"/>
  </Layer>
}

table direction_of(key: Str) -> (Int, Int)? {
  "ArrowLeft"  => (-1, 0)
  "ArrowRight" => (1, 0)
  "ArrowUp"    => (0, -1)
  "ArrowDown"  => (0, 1)
  else         => none
}
