import icons { Icon }
import widgets/dialog
import widgets/shortcuts
import widgets/tabs
import widgets/toasts
import ./drawing/window { BusWindow }
import ./panels/desk { Desk }
import ./panels/handbook { Handbook }
import ./panels/plaques { Gallery }
import ./panels/timetable { Timetable }
import ./state/commands
import ./state/dealings
import ./state/filing
import ./state/office
import ./state/shelf

// All that's saved goes through the shelf, but for the tab's own choice of commission.
claim never uses Storage.set except [shelf.write, office.open, office.give_way]

view Page() {
  var listener = shortcuts.Listener()

  <main
    class="office dark"
    on.keydown={if @listener.press(event, commands.all) is some(order) { commands.obey(order) }}
  >
    <Masthead/>
    <BusWindow/>
    <Timetable/>
    <tabs.Panel id="commissions" class="desk"><Desk/></tabs.Panel>
    <dialog.ConfirmDialog/>
    <toasts.ToastList/>
  </main>
}

view Masthead() {
  var shows_gallery = false
  var shows_handbook = false

  <header class="masthead">
    <hgroup>
      <h1>"Great Works of Frost"</h1>
      <p>"For the conveyance of one drop of water, across a night bus window, to a ladybird."</p>
    </hgroup>
    <tabs.Tabs
      id="commissions"
      aria-label="Commissions"
      items={office.routes}
      selected={office.commission.route}
      on.select={dealings.open(value)}
    >
      view label(route) {
        {route}
        if filing.plaque_of(route) is not none { <Icon class="finished" name={icons.droplet}/> }
      }
    </tabs.Tabs>
    <div class="button-row">
      <button on.click={dealings.make_my_own()}>"Make my own"</button>
      <button on.click={@shows_gallery = true}>"Plaques"</button>
      <button on.click={@shows_handbook = true}>"Handbook"</button>
    </div>
  </header>
  if @shows_handbook { <Handbook on.close={@shows_handbook = false}/> }
  if @shows_gallery { <Gallery on.close={@shows_gallery = false}/> }
}
