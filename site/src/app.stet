import icons { Icon }
import widgets/dialog
import widgets/shortcuts
import widgets/tabs
import widgets/toasts
import widgets/tooltips
import ./board
import ./views/attention { Attention }
import ./views/batteries { Batteries }
import ./views/fleet { Fleet }
import ./views/landing_form { LandingDialog }
import ./views/now_control { NowControl }
import ./views/pairing { PairingDialog }
import ./views/parcel_form { ParcelDialog }
import ./views/parcels { Parcels }
import ./views/range_map { RangeMap }
import ./views/settings_form { SettingsForm }
import ./views/slots { Slots }
import ./views/summary { Summary }
import ./views/timeline { Timeline }
import ./views/tools { Tools }
import ./views/waiting { Waiting }
import ./views/wind_control { WindControl }

table Screen | title: Str {
  board      | "Board"
  parcels    | "Parcels"
  batteries  | "Batteries"
  aircraft   | "Aircraft"
}

type Step = back | forward

const commands = [
  shortcuts.Command { id: Step.back, label: "Undo", keys: "mod+z" },
  shortcuts.Command { id: Step.forward, label: "Redo", keys: "mod+shift+z" },
]

view Page() {
  var screen = Screen.board
  var shows_settings = false
  var listener = shortcuts.Listener()

  <div
    on.keydown={match @listener.press(event, commands) else return {
      :back => board.step_back()
      :forward => board.step_forward()
    }}
  >
    <header class="masthead dark">
      <h1><Icon name={icons.plane_takeoff}/>"Drone Launch Slots"</h1>
      <tabs.Tabs
        id="screens"
        aria-label="Screens"
        items={Screen.all}
        selected={@screen}
        on.select={@screen = value}
      >
        view label(item) { {item.title} }
      </tabs.Tabs>
      <Tools on.settings={@shows_settings = true}/>
    </header>
    <main>
      if board.is_unreadable {
        <p class="alert danger" role="alert">
          "The saved day couldn't be read, so this is the sample."
        </p>
      }
      <div class="overview">
        <NowControl/>
        <Summary/>
        if board.is_sample {
          <small>"This is a sample morning, with made-up figures."</small>
        }
        <WindControl/>
      </div>
      <tabs.Panel id="screens" class="screen">
        match @screen {
          :board => <Board/>
          :parcels => <Parcels/>
          :batteries => <Batteries/>
          :aircraft => <Fleet/>
        }
      </tabs.Panel>
    </main>
    <PairingDialog/>
    <ParcelDialog/>
    <LandingDialog/>
    if @shows_settings {
      <SettingsForm saved={board.base.settings} on.close={@shows_settings = false}/>
    }
    <dialog.ConfirmDialog/>
    <toasts.ToastList/>
    <tooltips.Tooltips/>
  </div>
}

view Board() {
  <div class="beside"><Timeline/><RangeMap/></div>
  <div class="beside">
    <Slots/>
    <div class="rail"><Attention/><Waiting/></div>
  </div>
}
