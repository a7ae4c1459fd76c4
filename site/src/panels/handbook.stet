import widgets/dialog { Dialog }
import widgets/shortcuts
import ../state/commands

pub view Handbook(on.close) {
  <Dialog aria-label="Handbook" on.close={on.close()}>
    <header class="dialog-heading">
      <h2>"The Young Engineer's Handbook"</h2>
      <button on.click={on.close()}>"Close"</button>
    </header>
    <ol>
      <li>
        <b>"Dust starts the frost. "</b>
        "From a speck on a guide, a stem grows about 400 mm each way in a night, and on into any guide that it touches."
      </li>
      <li>
        <b>"Only stems bear the drop. "</b>
        "Plumes, arches and fronds are ornament. A stem that runs downhill off its guide goes on as a short spillway, dotted on the plan."
      </li>
      <li>
        <b>"The bead has an intake. "</b>
        "Put either end of a guide less than 20 mm from the bead's centre, and it goes to the intake, 20 mm straight below, where its stem can catch the drop."
      </li>
      <li>
        <b>"A fall of 1 in 25 is enough. "</b>
        "On an unbroken, unobstructed stem that steep or steeper, the drop always keeps rolling. Flatter ice may hold it. It is Stranded only when it has stopped, or just rocks in a hollow."
      </li>
      <li>
        <b>"Ice is made of the mist beside it. "</b>
        "A speck on bare glass grows a decoy, which drinks its patch dry. Its ring is a guide and no promise: a stem that comes well after the decoy usually stops inside it, and thick mist may carry one through."
      </li>
      <li>
        <b>"The Public interferes. "</b>
        "Open doors hurry the frost, and breath feeds and fattens it. A forehead melts a hole that can heal. The heater dries the glass as well."
      </li>
      <li>
        <b>"Nothing is left to chance. "</b>
        "The same plan always grows the same ice. Wind the timetable's slider to study the night, then amend the plan and go again."
      </li>
      <li>
        <b>"Your plan is kept on file. "</b>
        "When Borrow or Wipe replaces a plan of your own, the latest is kept for each commission. “Restore my plan” puts it back, and keeps any plan of yours that it replaces. Undo takes back both."
      </li>
    </ol>
    <h3>"Of Private Bills"</h3>
    <ol start="9">
      <li>
        <b>"You may draw up a commission. "</b>
        "“Make my own” copies the open journey and allowance into your one draft. Under “The journey”, drag the bead, the ladybird, rings and notices, or type their figures, which are millimetres from the pane's top left corner. Under “Kev's marks”, you hold his door key. A draft has no Chief to borrow from, and earns no plaque."
      </li>
      <li>
        <b>"The Board issues nothing unproven. "</b>
        "“Issue” works once you have seen your plan Delivered on the draft as it now stands, provided a blank plan wouldn't do. Your plan becomes the Chief's, and the commission is numbered from P1 to P20. It never changes, but “Withdraw” removes it, with its plans and plaque."
      </li>
      <li>
        <b>"It travels by link. "</b>
        "“Copy link” gives a link that holds the whole commission, and a friend who opens it has just what you have. The Board tries every link for itself, and refuses one that is unreadable, breaks a limit or couldn't have been issued."
      </li>
      <li>
        <b>"A plaque is a challenge. "</b>
        "“Dare a friend”, under any plaque, copies a link to that commission with its allowance cut to the plaque's cost, but to no less than 100 mm and 1 speck. If the Chief's plan costs more, yours takes its place, and your friend may borrow it. A dare adds nothing to your own commissions."
      </li>
    </ol>
    <p>
      "To draw by keyboard, Tab to the glass. The arrows move the sight, finely with Shift, and Enter begins and ends a stroke or a drag."
    </p>
    <shortcuts.Sheet commands={commands.all}/>
  </Dialog>
}
