import widgets/tabs
import widgets/toasts
import ./drawing/window { BusWindow }
import ./panels/desk { Desk }
import ./panels/timetable { Timetable }
import ./rules/commissions
import ./state/office

const routes = commissions.all.map(commission => commission.route)

view Page() {
  <main class="office dark">
    <Masthead/>
    <BusWindow/>
    <Timetable/>
    <tabs.Panel id="commissions" class="desk"><Desk/></tabs.Panel>
    <toasts.ToastList/>
  </main>
}

view Masthead() {
  <header class="masthead">
    <h1>"Great Works of Frost"</h1>
    <tabs.Tabs
      id="commissions"
      aria-label="Commissions"
      items={routes}
      selected={office.commission.route}
      on.select={office.open(value)}
    >
      view label(route) { {route} }
    </tabs.Tabs>
  </header>
}
