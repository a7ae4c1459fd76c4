import ../rules/geometry { Spot, pane_height, pane_width }

// The margins hold the frame and the dimensions.
const margin = 46
const sheet_width = pane_width + 2 * margin
const sheet_height = pane_height + 2 * margin

pub view Layer(children: view(), ...svg) {
  <svg class="layer" viewBox="{-margin} {-margin} {sheet_width} {sheet_height}" ...>children()</svg>
}

// Cuts off whatever is beyond the pane.
pub view OnGlass(children: view()) {
  <svg width={pane_width} height={pane_height}>children()</svg>
}

// How many millimetres of glass are in a pixel, for an event on a layer.
pub fn scale_of(event: PointerEvent) -> F64 { F64(sheet_width) / event.width }

pub fn spot_of(event: PointerEvent) -> Spot {
  x = (event.x * scale_of(event)).round().to_int_clamped(0, sheet_width)
  y = (event.y * scale_of(event)).round().to_int_clamped(0, sheet_height)
  Spot.nearest(x - margin, y - margin)
}
