// The draft's terms, as figures to type.
import icons { Icon }
import widgets/toasts
import ../rules/journey { Effect, clock, minute_at }
import ../rules/limits { Limit, most_notices, most_passengers }
import ../rules/terms { Passenger, Patch }
import ../state/edits { change_terms }
import ../state/hand

table noun_for(effect: Effect) -> Str {
  :breath   => "Breather"
  :forehead => "Sleeper"
  :heater   => "Heater"
}

pub view Schedule() {
  live chosen = hand.shown_terms

  <div class="schedule">
    <p class="hint">
      "Drag the bead, the ladybird, a ring or a notice, or type its figures in millimetres."
    </p>
    <Entry label="Title" text={@chosen.title} on.enter={change_terms(it => it.title = copy value)}/>
    <div class="figures">
      <Figure
        label="Bead"
        limit={:bead}
        figure={@chosen.bead_x}
        on.enter={change_terms(it => it.bead_x = value)}
      />
      <Figure
        label="Ladybird"
        limit={:ladybird}
        figure={@chosen.ladybird_x}
        on.enter={change_terms(it => it.ladybird_x = value)}
      />
      <Figure
        label="Mist"
        limit={:mist}
        figure={@chosen.mist}
        on.enter={change_terms(it => it.mist = value)}
      />
    </div>
    <h3 class="lettering">"The allowance"</h3>
    <div class="figures">
      <Figure
        label="Scratch, mm"
        limit={:scratch}
        figure={@chosen.scratch}
        on.enter={change_terms(it => it.scratch = value)}
      />
      <Figure
        label="Specks"
        limit={:specks}
        figure={@chosen.specks}
        on.enter={change_terms(it => it.specks = value)}
      />
    </div>
    <h3 class="lettering">"Aboard · {@chosen.passengers.size} of {most_passengers}"</h3>
    for i, passenger in @chosen.passengers key i { <Aboard index={i} passenger={passenger}/> }
    <div class="button-row">
      for effect in Effect.all {
        <button
          class="effect-{effect.name}"
          aria-label="Add a {noun_for(effect).lower_ascii()}"
          on.click={change_terms(it => it.take_aboard(effect))}
        >
          <Icon name={icons.plus}/>{noun_for(effect)}
        </button>
      }
    </div>
    <h3 class="lettering">"Notices · {@chosen.notices.size} of {most_notices}"</h3>
    for i, patch in @chosen.notices key i { <Pasted index={i} patch={patch}/> }
    <button aria-label="Add a notice" on.click={change_terms(it => it.paste_notice())}>
      <Icon name={icons.plus}/>"Notice"
    </button>
  </div>
}

view Aboard(index: Int, passenger: Passenger) {
  live who = "{noun_for(passenger.effect)} {index + 1}"

  <div class="item effect-{passenger.effect.name}" role="group" aria-label={@who} tabindex="-1">
    <header>
      <Entry
        label={@who}
        aria-label="{@who}: Name"
        text={passenger.name}
        on.enter={change_terms(it => it.passengers[index].name = copy value)}
      />
      <Remove what={@who} on.click={change_terms(it => _ = it.passengers.remove(index))}/>
    </header>
    <div class="figures">
      <Figure
        of={@who}
        label="Across"
        limit={:center}
        figure={passenger.x}
        on.enter={change_terms(it => it.passengers[index].x = value)}
      />
      <Figure
        of={@who}
        label="Down"
        limit={:center}
        figure={passenger.y}
        on.enter={change_terms(it => it.passengers[index].y = value)}
      />
      <Figure
        of={@who}
        label="Radius"
        limit={:radius}
        figure={passenger.radius}
        on.enter={change_terms(it => it.passengers[index].radius = value)}
      />
      <div class="figures hours">
        <Time
          of={@who}
          label="From"
          minute={passenger.start}
          on.enter={change_terms(it => it.passengers[index].start = value)}
        />
        <Time
          of={@who}
          label="Until"
          minute={passenger.end}
          on.enter={change_terms(it => it.passengers[index].end = value)}
        />
      </div>
    </div>
  </div>
}

view Pasted(index: Int, patch: Patch) {
  live which = "Notice {index + 1}"

  <div class="item paper" role="group" aria-label={@which} tabindex="-1">
    <div class="figures">
      <Figure
        of={@which}
        label="Left"
        limit={:patch}
        figure={patch.x}
        on.enter={change_terms(it => it.notices[index].x = value)}
      />
      <Figure
        of={@which}
        label="Top"
        limit={:patch}
        figure={patch.y}
        on.enter={change_terms(it => it.notices[index].y = value)}
      />
      <Figure
        of={@which}
        label="Width"
        limit={:patch}
        figure={patch.width}
        on.enter={change_terms(it => it.notices[index].width = value)}
      />
      <Figure
        of={@which}
        label="Height"
        limit={:patch}
        figure={patch.height}
        on.enter={change_terms(it => it.notices[index].height = value)}
      />
      <Remove what={@which} on.click={change_terms(it => _ = it.notices.remove(index))}/>
    </div>
  </div>
}

view Remove(what: Str, ...button) {
  <button class="remove" aria-label="Remove {what}" ...><Icon name={icons.x}/></button>
}

// A whole number. Anything else is refused with the limit, just as a number outside it is.
view Figure(label: Str, limit: Limit, figure: Int, on.enter: Int, of: Str = "") {
  fn read(typed: Str) {
    number = typed.trim().replace(",", "").to_int() else return toasts.show(limit.wording)
    on.enter(number)
  }

  <Entry
    label={label}
    aria-label={if of.is_empty() { none } else { some("{of}: {label}") }}
    inputmode="numeric"
    text="{figure}"
    on.enter={read(value)}
  />
}

// A minute of the night, which is shown and typed as the clock has it.
view Time(of: Str, label: Str, minute: Int, on.enter: Int) {
  fn read(typed: Str) {
    entered = minute_at(typed) else return toasts.show(Limit.hours.wording)
    on.enter(entered)
  }

  <Entry
    label={label}
    aria-label="{of}: {label}"
    inputmode="numeric"
    text={clock(minute)}
    on.enter={read(value)}
  />
}

// What's typed counts at Enter, or on leaving. If it's refused, the field goes back to `text`.
view Entry(label: Str, text: Text, on.enter: Text, ...input) {
  <label>
    <span class="lettering">{label}</span>
    <input autocomplete="off" value={text} on.change={on.enter(value)} .../>
  </label>
}
