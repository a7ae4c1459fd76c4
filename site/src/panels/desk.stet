// The panel beside the drawing, which holds the commission and whatever can be done next.
import widgets/tabs
import ../rules/drop { Outcome }
import ../rules/journey { clock, night_length }
import ../rules/work { Work }
import ../state/cabinet
import ../state/dealings
import ../state/edits
import ../state/hand { Subject }
import ../state/office
import ../state/ride
import ./plaques { Unveiling }
import ./schedule { Schedule }
import ./tools { Revisions, Tools }

const entries_shown = 5

pub view Desk() {
  <hgroup>
    <p class="lettering">"{office.commission.route} to {office.commission.terminus}"</p>
    <h2>{office.commission.title}</h2>
  </hgroup>
  if ride.is_under_way {
    <RideDesk/>
  } else if office.is_draft {
    <DraftDesk/>
  } else {
    <CommissionDesk key={office.commission.route}/>
  }
}

table name_of(subject: Subject) -> Str {
  :plan     => "My plan"
  :journey  => "The journey"
  :graffiti => "Kev's marks"
}

view DraftDesk() {
  <tabs.Tabs
    id="subjects"
    class="subjects"
    aria-label="Parts of the draft"
    items={Subject.all}
    selected={hand.subject}
    on.select={hand.turn_to(value)}
  >
    view label(subject) { {name_of(subject)} }
  </tabs.Tabs>
  <tabs.Panel id="subjects" class="subject">
    if hand.subject == :journey {
      <Revisions/>
      <Schedule/>
    } else {
      <Tools/>
    }
    if hand.subject == :plan {
      <aside>
        <h3 class="lettering">"The Board requires"</h3>
        <p>
          "Before it is issued, you must see your own plan Delivered. That plan becomes the Chief's."
        </p>
      </aside>
    }
  </tabs.Panel>
  <div class="button-row departure">
    <button class="primary" on.click={ride.depart()}>"Run the night route"</button>
    <button on.click={dealings.issue()}>"Issue"</button>
  </div>
}

// The desk for one of the seven, or for a commission that has been issued.
view CommissionDesk() {
  <p class="brief">{office.commission.brief}</p>
  <Tools/>
  <button class="primary" on.click={ride.depart()}>"Run the night route"</button>
  <aside>
    <h3 class="lettering">"The Chief Engineer advises"</h3>
    <p>{office.commission.advice}</p>
    <button on.click={edits.borrow()}>"Borrow the Chief's plan"</button>
  </aside>
  if office.is_issued { <Papers number={office.commission.route}/> }
}

view Papers(number: Text) {
  var shows_link = false

  address = dealings.link_for(cabinet.entry(number)?.charter else return)

  <div class="papers">
    <div class="button-row">
      <button
        on.click={
          @shows_link = true
          dealings.copy_link(address)
        }
      >
        "Copy link"
      </button>
      <button on.click={dealings.withdraw(number)}>"Withdraw"</button>
    </div>
    if @shows_link { <input aria-label="The link" readonly value={address}/> }
  </div>
}

view RideDesk() {
  <p class="clock">{clock(ride.minute)}</p>
  <div role="status">
    if ride.outcome is some(outcome) { <Verdict outcome={outcome}/> }
  </div>
  if ride.outcome is none {
    <div class="button-row">
      <button on.click={ride.pause_or_play()}>
        if ride.is_playing { "Pause" } else { "Resume" }
      </button>
      <button disabled={ride.is_morning} on.click={ride.wind_to(night_length)}>
        "Skip to sunrise"
      </button>
    </div>
  }
  if ride.finished is some(finished) { <Ceremony finished={finished}/> }
  if office.is_draft and ride.outcome == :delivered {
    <button class="primary" on.click={dealings.issue()}>"Issue"</button>
  }
  <button
    class.primary={ride.outcome is not none and ride.outcome != :delivered}
    on.click={ride.end()}
  >
    "Amend the plan"
  </button>
  <ConductorsLog/>
}

view Ceremony(finished: Work) {
  var is_unveiled = false

  <button class="primary" on.click={@is_unveiled = true}>"Unveil the plaque"</button>
  if @is_unveiled {
    <Unveiling finished={finished} on.close={@is_unveiled = false}/>
  }
}

view ConductorsLog() {
  entries = office.commission.journey.log(ride.minute)

  <h3 class="lettering">"The conductor's log"</h3>
  <ol class="log">
    for i, (minute, entry) in entries[..min(entries.size, entries_shown)] key i {
      <li><time>{clock(minute)}</time><span>{entry}</span></li>
    }
  </ol>
}

view Verdict(outcome: Outcome) {
  (heading, finding) = report(outcome)

  <div class="verdict">
    <h3>{heading}</h3>
    <p>{finding}</p>
  </div>
}

fn report(outcome: Outcome) -> (Text, Text) {
  match outcome {
    :delivered => ("Delivered", "The ladybird has had her drink, and pronounces it wet.")
    :spilled(missed_by) => (
      "Spilled",
      "The drop met the sill {missed_by} mm out of her reach. Questions will be asked in the House.",
    )
    :stranded =>
      ("Stranded", "The drop has come to rest on the ice. The Board did not order a reservoir.")
    :blotted => ("Blotted", "The drop has soaked into a notice, and is now Company property.")
  }
}
