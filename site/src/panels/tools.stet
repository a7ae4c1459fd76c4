// The instruments, and how much of the allowance they have left.
import icons { Icon }
import ../rules/gesture { Tool }
import ../state/edits
import ../state/hand
import ../state/office

pub table name_of(tool: Tool) -> Str {
  :scratch => "Scratch"
  :dust    => "Dust"
  :move    => "Move"
  :erase   => "Erase"
}

table icon_of(tool: Tool) -> icons.Drawing {
  :scratch => icons.spline
  :dust    => icons.sparkles
  :move    => icons.move
  :erase   => icons.eraser
}

table hint_for(tool: Tool) -> Str {
  :scratch => "Drag across the glass to scratch a guide. Drag its diamond to bend it."
  :dust    => "Click a guide to start frost on it. On bare glass, a speck is a decoy."
  :move    => "Drag a speck, or the end or the diamond of a guide."
  :erase   => "Click a speck or a guide to remove it, with a full refund."
}

pub view Tools() {
  allowance = hand.allowance
  drawn = hand.marks
  is_kevs = hand.subject == :graffiti
  needs_dust = hand.tool == :scratch and drawn.specks.is_empty() and not drawn.is_blank()

  <div class="tools" role="group" aria-label="Instruments">
    for tool in Tool.all {
      <button aria-pressed={hand.tool == tool} on.click={hand.choose(tool)}>
        <Icon name={icon_of(tool)}/>{name_of(tool)}
      </button>
    }
  </div>
  <p class="hint">
    if needs_dust {
      "Nothing will grow until it's dusted. Choose Dust, and click your guide."
    } else {
      {hint_for(hand.tool)}
    }
  </p>
  <Stock
    name={if is_kevs { "Kev's key" } else { "Scratch" }}
    used={hand.shown_marks.scratched()}
    allowed={allowance.scratch}
    unit="mm"
  />
  <Stock
    name={if is_kevs { "Kev's grime" } else { "Dust" }}
    used={hand.shown_marks.specks.size}
    allowed={allowance.specks}
    unit="specks"
  />
  <Revisions/>
  if is_kevs {
    <p class="hint">
      "Kev's marks grow frost as yours do. They cost you nothing, and whoever takes the commission can't shift them."
    </p>
  } else if office.restorable is not none {
    <button on.click={edits.restore()}>"Restore my plan"</button>
  } else if office.is_restore_waiting {
    <button disabled>"Restore my plan"</button>
    <p class="hint">"The plan on file exceeds this allowance, and waits for a larger one."</p>
  }
}

pub view Revisions() {
  <div class="button-row">
    <button disabled={not edits.can_undo} on.click={edits.step_back()}>"Undo"</button>
    <button disabled={not edits.can_redo} on.click={edits.step_forward()}>"Redo"</button>
    if hand.subject == :plan {
      <button disabled={office.plan.is_blank()} on.click={edits.wipe()}>"Wipe"</button>
    }
  </div>
}

view Stock(name: Str, used: Int, allowed: Int, unit: Str) {
  left = allowed - used

  <div class="stock lettering">
    <span>{name}</span>
    <b>"{left} of {allowed} {unit} left"</b>
    <div class="gauge"><div style.width="{left * 100 / allowed}%"></div></div>
  </div>
}
