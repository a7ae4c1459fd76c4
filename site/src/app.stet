import icons { Icon }
import widgets/tabs
import widgets/toasts
import ./drawing/window { BusWindow }
import ./panels/desk { Desk }
import ./panels/plaques { Gallery }
import ./panels/timetable { Timetable }
import ./rules/commissions
import ./state/honours
import ./state/office

view Page() {
  <main class="office dark">
    <Masthead/>
    <BusWindow/>
    <Timetable/>
    <tabs.Panel id="commissions" class="desk"><Desk/></tabs.Panel>
    <toasts.ToastList/>
  </main>
}

view Masthead() {
  var shows_gallery = false

  <header class="masthead">
    <h1>"Great Works of Frost"</h1>
    <tabs.Tabs
      id="commissions"
      aria-label="Commissions"
      items={commissions.routes}
      selected={office.commission.route}
      on.select={office.open(value)}
    >
      view label(route) {
        {route}
        if honours.best(route) is not none { <Icon class="finished" name={icons.droplet}/> }
      }
    </tabs.Tabs>
    <button on.click={@shows_gallery = true}>"Plaques"</button>
  </header>
  if @shows_gallery { <Gallery on.close={@shows_gallery = false}/> }
}
