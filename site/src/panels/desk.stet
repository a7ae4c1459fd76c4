// The panel beside the drawing, which holds the commission and whatever can be done next.
import ../rules/journey { clock }
import ../state/office
import ../state/ride
import ./tools { Tools }

pub view Desk() {
  <hgroup>
    <p class="lettering">"{office.commission.route} to {office.commission.terminus}"</p>
    <h2>{office.commission.title}</h2>
  </hgroup>
  if ride.is_drafting { <Drafting/> } else { <Riding/> }
}

view Drafting() {
  <p>{office.commission.brief}</p>
  <Tools/>
  <button class="primary" on.click={ride.depart()}>"Run the night route"</button>
}

view Riding() {
  <p class="clock">{clock(ride.minute)}</p>
  <div class="button-row">
    <button on.click={ride.pause_or_play()}>
      if ride.is_playing { "Pause" } else { "Resume" }
    </button>
    <button on.click={ride.skip_to_sunrise()}>"Skip to sunrise"</button>
  </div>
  <button on.click={ride.return_to_depot()}>"Amend the plan"</button>
}
