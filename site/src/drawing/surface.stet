// The clear top layer, which takes the engineer's hand while the plan is being drawn.
import ../state/drafting
import ./layers { Layer, scale_of, spot_of }

const reach_in_pixels = 13.0

pub view Surface() {
  // A second finger mustn't take over the first one's stroke.
  var pointer: Int? = none

  fn press(event: PointerEvent) {
    if event.button != 0 or (@pointer is not none and drafting.is_holding) { return }
    @pointer = event.id
    drafting.press(spot_of(event), (reach_in_pixels * scale_of(event)).to_int_clamped(14, 40))
  }

  <Layer
    id="glass"
    role="application"
    aria-label="The glass"
    on.pointerdown={press(event)}
    on.pointermove={if @pointer == event.id { drafting.drag_to(spot_of(event)) }}
    on.pointerup={
      if @pointer != event.id { return }
      @pointer = none
      drafting.release()
    }
    on.pointercancel={
      if @pointer != event.id { return }
      @pointer = none
      drafting.cancel()
    }
  >
    <g/>
  </Layer>
}
