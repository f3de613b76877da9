import icons { Icon }
import widgets/shortcuts
import widgets/toasts
import widgets/tooltips
import ./board
import ./views/attention { Attention }
import ./views/pairing { PairingDialog }
import ./views/parcel_form { ParcelDialog }
import ./views/range_map { RangeMap }
import ./views/slots { Slots }
import ./views/summary { Summary }
import ./views/timeline { Timeline }
import ./views/waiting { Waiting }
import ./views/wind_control { WindControl }

type Step = back | forward

const commands = [
  shortcuts.Command { id: Step.back, label: "Undo", keys: "mod+z" },
  shortcuts.Command { id: Step.forward, label: "Redo", keys: "mod+shift+z" },
]

view Page() {
  var listener = shortcuts.Listener()

  <div
    on.keydown={match @listener.press(event, commands) else return {
      :back => board.step_back()
      :forward => board.step_forward()
    }}
  >
    <header class="masthead dark">
      <h1><Icon name={icons.plane_takeoff}/>"Drone Launch Slots"</h1>
      <div class="row tools">
        <button
          class="ghost icon"
          aria-label="Undo"
          data-tip="Undo"
          disabled={not board.can_undo}
          on.click={board.step_back()}
        >
          <Icon name={icons.undo_2}/>
        </button>
        <button
          class="ghost icon"
          aria-label="Redo"
          data-tip="Redo"
          disabled={not board.can_redo}
          on.click={board.step_forward()}
        >
          <Icon name={icons.redo_2}/>
        </button>
      </div>
    </header>
    <main>
      <div class="overview"><Summary/><WindControl/></div>
      <div class="beside"><Timeline/><RangeMap/></div>
      <div class="beside">
        <Slots/>
        <div class="rail"><Attention/><Waiting/></div>
      </div>
    </main>
    <PairingDialog/>
    <ParcelDialog/>
    <toasts.ToastList/>
    <tooltips.Tooltips/>
  </div>
}
