// The whole drawing. It's a stack of SVGs, so that the browser needn't paint all the ice again when
// only the view outside or the drop has moved.
import ../state/drafting
import ../state/office
import ./ladybird { Ladybird }
import ./layers { Layer, OnGlass }
import ./marks { Marks }
import ./sheet
import ./surface { Surface }

pub view BusWindow() {
  journey = office.commission.journey

  <div class="drawing">
    <Layer>
      <OnGlass>
        <sheet.Grid/>
        for i, influence in journey.influences key i {
          <sheet.Zone influence={influence} is_on={false}/>
        }
      </OnGlass>
      <Marks own={drafting.shown} old_marks={journey.old_marks} tool={drafting.tool}/>
    </Layer>
    <Layer>
      for i, notice in journey.notices key i { <sheet.Paper notice={notice}/> }
      <sheet.Frame/>
      <sheet.Dimensions journey={journey}/>
      <Ladybird x={journey.ladybird_x} is_refreshed={false}/>
    </Layer>
    <Surface/>
  </div>
}
