// The whole drawing. It's a stack of SVGs, so that the browser needn't paint all the ice again when
// only the view outside or the drop has moved.
import ../rules/geometry { pane_height, pane_width }
import ../state/office
import ./ladybird { Ladybird }
import ./sheet

// The margins hold the frame and the dimensions.
const margin = 46
const sheet_width = pane_width + 2 * margin
const sheet_height = pane_height + 2 * margin

pub view BusWindow() {
  journey = office.commission.journey

  <div class="drawing">
    <Layer>
      <OnGlass>
        <sheet.Grid/>
        for i, influence in journey.influences key i {
          <sheet.Zone influence={influence} is_on={false}/>
        }
      </OnGlass>
    </Layer>
    <Layer>
      for i, notice in journey.notices key i { <sheet.Paper notice={notice}/> }
      <sheet.Frame/>
      <sheet.Dimensions journey={journey}/>
      <Ladybird x={journey.ladybird_x} is_refreshed={false}/>
    </Layer>
  </div>
}

view Layer(children: view(), ...svg) {
  <svg class="layer" viewBox="{-margin} {-margin} {sheet_width} {sheet_height}" ...>children()</svg>
}

// Cuts off whatever is beyond the pane.
view OnGlass(children: view()) {
  <svg width={pane_width} height={pane_height}>children()</svg>
}
