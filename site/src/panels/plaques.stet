// The dedications, in brass.
import widgets/dialog { Dialog }
import ../rules/commission { Commission }
import ../rules/work { Work }
import ../state/dares { Answer }
import ../state/dealings
import ../state/filing
import ../state/office

pub view Unveiling(finished: Work, on.close) {
  var answer: Answer? = none

  <Dialog aria-label="The plaque" on.close={on.close()}>
    <Plaque commission={office.commission} finished={finished}/>
    <Dare commission={office.commission} finished={finished} latest={edit @answer}/>
    <div class="button-row">
      <button autofocus on.click={on.close()}>"Admire the Works"</button>
      if office.next_route is some(route) {
        <button class="primary" on.click={dealings.open(route)}>"Next commission"</button>
      }
    </div>
  </Dialog>
}

pub view Gallery(on.close) {
  var answer: Answer? = none

  earned = office.listed.count(it => filing.plaque_of(it.route) is not none)

  <Dialog aria-label="Plaques" on.close={on.close()}>
    <header class="dialog-heading">
      <h2>"{earned} of {office.listed.size} Great Works"</h2>
      <button on.click={on.close()}>"Close"</button>
    </header>
    for commission in office.listed {
      if filing.plaque_of(commission.route) is some(finished) {
        <Plaque commission={commission} finished={finished}/>
        <Dare commission={commission} finished={finished} latest={edit @answer}/>
      } else {
        <p class="vacancy lettering">"{commission.route} · Reserved for {commission.title}"</p>
      }
    }
  </Dialog>
}

view Plaque(commission: Commission, finished: Work) {
  <article class="plaque">
    <p class="small">"The Metropolitan Board of Frost"</p>
    <h3 id="plaque-{commission.route}">{commission.title}</h3>
    <p>"was raised in a single night aboard the {commission.route}, and bore One Drop of Water"</p>
    <p class="figure">"{finished.spans.sum().with_commas()} millimetres"</p>
    <p class="spans">"{finished.describe_spans()}, to the lasting refreshment of"</p>
    <p class="patron">{commission.patron}</p>
    <p class="dedication">{commission.dedication}</p>
    <p class="cost">
      "At a cost to the Nation of {finished.scratched} mm of scratch and "
      "{finished.specks.with_noun("speck", "specks")} of dust."
    </p>
    <p class="honour">{citation(finished, commission.chiefs_plan.scratched())}</p>
    <p class="small">{commission.motto}</p>
  </article>
}

// The clipboard holds one link, so a dialog shows only its latest dare, while that plaque stands.
view Dare(commission: Commission, finished: Work, edit latest: Answer?) {
  live answer = match @latest {
    some(it) if it.commission == commission and it.plaque == finished => it
    else => none
  }

  action dare() {
    skip if running

    on_file = filing.plans_of(commission.route).on_file(commission)
    @latest = await dares.make(commission, office.terms_for(commission), finished, on_file)
    await next_draw()
    Window.scroll_into_view("dare-{commission.route}")
  }

  <div id="dare-{commission.route}" class="dare">
    <button aria-describedby="plaque-{commission.route}" on.click={dare()}>"Dare a friend"</button>
    <p role="status">{@answer?.words else ""}</p>
    if @answer?.address is some(address) { <input aria-label="The link" readonly value={address}/> }
  </div>
}

fn citation(finished: Work, chiefs_scratch: Int) -> Text {
  match finished.honour {
    :borrowed => "Built to the Chief Engineer's plan, by a person who was also present."
    :sound if chiefs_scratch == 0 =>
      "Thanks are voted. The Chief used no scratch, so no knighthood is to be had."
    :sound => "Thanks are voted. A knighthood awaits whoever does it in under {chiefs_scratch} mm."
    :frugal => "For saving {chiefs_scratch - finished.scratched} mm on the Chief's plan, the Engineer is made a Knight of the Frugal Needle."
  }
}
