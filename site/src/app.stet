import icons { Icon }
import ./views/slots { Slots }
import ./views/summary { Summary }

view Page() {
  <div class="app">
    <header class="masthead dark">
      <h1><Icon name={icons.plane_takeoff}/>"Drone Launch Slots"</h1>
    </header>
    <main>
      <div class="overview"><Summary/></div>
      <Slots/>
    </main>
  </div>
}
