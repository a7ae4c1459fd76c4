// The whole drawing. It's a stack of SVGs, so that the browser needn't paint all the ice again when
// only the view outside or the drop has moved.
import ../rules/gesture { Tool }
import ../rules/glass { cell_count }
import ../state/hand
import ../state/office
import ../state/ride
import ./ice { Ice }
import ./ladybird { Ladybird }
import ./layers { Layer, OnGlass }
import ./marks { Marks }
import ./mist { Mist }
import ./outside
import ./passengers { Reflection }
import ./sheet
import ./surface { Surface }
import ./water

live journey = hand.shown_journey
live shows_grips = not ride.is_under_way and hand.subject == :journey

pub view BusWindow() {
  live is_at_stop = @journey.stop_at(ride.minute) is not none

  <div
    class="drawing"
    class.under-way={ride.is_under_way}
    class.doors-open={@is_at_stop}
    class.sunlit={ride.is_morning}
  >
    <Layer><Backdrop/></Layer>
    <Layer class="misted"><Moisture/></Layer>
    <Layer><Site/></Layer>
    <Layer class="frosted"><Works/></Layer>
    <Layer><Fittings/></Layer>
    <Layer>
      <Delivery/>
      if @shows_grips { <sheet.Grips journey={@journey}/> }
    </Layer>
    if not ride.is_under_way { <Surface/> }
  </div>
}

view Backdrop() {
  <OnGlass key={office.commission.route}>
    <outside.Sky journey={@journey} minute={ride.minute}/>
    <outside.Street journey={@journey} minute={ride.minute}/>
    for i, influence in @journey.influences key i {
      <Reflection influence={influence} minute={ride.minute}/>
    }
  </OnGlass>
}

view Moisture() {
  if ride.current is some(current) {
    <Mist cells={current.frost.glass.mist}/>
  } else {
    <Mist cells={List.filled(cell_count, Int(@journey.mist))}/>
  }
}

view Site() {
  live plan = if ride.current is some(current) { current.plan } else { hand.shown_plan }

  <OnGlass>
    <sheet.Grid/>
    for i, influence in @journey.influences key i {
      <sheet.Zone
        influence={influence}
        is_on={influence.is_on(ride.minute)}
        has_arrows={@shows_grips}
      />
    }
  </OnGlass>
  if not ride.is_under_way and ride.survey is some(survey) {
    <water.AsBuilt stems={survey.stems} path={survey.path}/>
  }
  if not ride.is_under_way and @plan.is_blank() and office.is_first { <sheet.FirstStroke/> }
  <Marks
    own={@plan}
    old_marks={@journey.old_marks}
    tool={tool_for(:plan)}
    kevs_tool={tool_for(:graffiti)}
  />
}

fn tool_for(subject: hand.Subject) -> Tool? {
  if not ride.is_under_way and hand.subject == subject { hand.tool } else { none }
}

view Works() {
  if ride.current is some(current) { <Ice crystals={current.frost.glass.crystals}/> }
}

view Fittings() {
  for i, notice in @journey.notices key i { <sheet.Paper notice={notice}/> }
  <sheet.Frame/>
  <sheet.Dimensions journey={@journey}/>
  <sheet.Caption stop={@journey.stop_at(ride.minute)} goal={@journey.ladybird_x}/>
}

view Delivery() {
  is_delivered = ride.outcome == :delivered

  if ride.is_morning { <water.Trail path={ride.trail}/> }
  <Ladybird x={@journey.ladybird_x} is_refreshed={is_delivered}/>
  if not is_delivered {
    <water.Bead at={ride.trail[ride.trail.size - 1]} is_liquid={ride.is_morning}/>
  }
}
