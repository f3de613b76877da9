// The dialog in which a slot gets its parcel, its aircraft and its battery.
import widgets/dialog
import ../board
import ../rules/clock
import ../rules/day { has_parts }
import ../rules/forecast { Hold }
import ../rules/parcel { ParcelId }
import ../rules/plan { Pairing }
import ../rules/preview { Preview, first_choice, preview, setbacks_for_others }
import ../rules/setbacks { Setback }
import ../words
import ./labels { ParcelLabel, ReturnGauge, Warning }
import ./other_tab { OvertakenAlert, Snapshot, overtaken_advice }

var open_slot: Int? = none
var draft: Pairing? = none
var opened_with: Snapshot<Subject>? = none

live is_overtaken = @open_slot is some(slot)
  and slot < board.plan.slots.size
  and @opened_with?.is_overtaken(subject_of(slot, @draft)) == true

// Saving replaces what's in the slot, and would take the chosen parcel from anywhere else.
data Subject { launches_at: Int, filled: Pairing?, is_choice_elsewhere: Bool }

fn subject_of(slot: Int, chosen: Pairing?) -> Subject {
  Subject {
    launches_at: board.base.settings.launch_time(slot),
    filled: board.plan.slots[slot],
    is_choice_elsewhere: chosen is some(pairing) and is_elsewhere(pairing.parcel, slot),
  }
}

fn is_elsewhere(parcel: ParcelId, slot: Int) -> Bool {
  (board.plan.slot_of(parcel) else slot) != slot or board.base.has_launched(parcel)
}

pub fn open(slot: Int) {
  (@open_slot, @opened_with) = (slot, Snapshot(subject_of(slot, none)))
  @draft = board.plan.slots[slot]
  if @draft is not none { return }

  launch = board.base.settings.launch_time(slot)
  packed = board.waiting.first_where(id => board.base.parcels[id].packed_by() <= launch)
  choose_parcel(slot, packed else board.waiting.first() else return)
}

pub fn open_with(slot: Int, parcel: ParcelId) {
  (@open_slot, @opened_with) = (slot, Snapshot(subject_of(slot, none)))
  choose_parcel(slot, parcel)
}

fn choose_parcel(slot: Int, parcel: ParcelId) {
  @draft = first_choice(board.base, board.plan, slot, parcel)
}

fn save(slot: Int, pairing: Pairing) {
  @open_slot = none
  board.change(day => day.fill_slot(slot, pairing))
}

fn take_off(parcel: ParcelId) {
  @open_slot = none
  board.change(day => day.take_off_board(parcel))
}

pub view PairingDialog() {
  // Another tab may remove the slot, or a part of the draft, while this is open.
  if @open_slot is some(slot) and slot < board.plan.slots.size {
    title = "The {clock.text(board.base.settings.launch_time(slot))} launch"
    <dialog.Dialog class="pairing" aria-label={title} on.close={@open_slot = none}>
      <h2>{title}</h2>
      if not board.base.is_open(slot) {
        <p>{words.refusal(board.base, :closed_slot(slot))}</p>
        <footer>
          <EmptyButton slot={slot}/><button on.click={@open_slot = none}>"Close"</button>
        </footer>
      } else if @draft is some(pairing) and has_parts(board.base, pairing) {
        <PairingForm slot={slot} pairing={pairing}/>
      } else {
        <p>
          if @is_overtaken {
            {overtaken_advice}
          } else {
            "A launch needs a waiting parcel, an aircraft and a battery. Add what's missing first."
          }
        </p>
        <footer><button on.click={@open_slot = none}>"Close"</button></footer>
      }
    </dialog.Dialog>
  }
}

view PairingForm(slot: Int, pairing: Pairing) {
  live outcome = preview(board.base, board.plan, slot, pairing)
  live costs = setbacks_for_others(board.base, board.plan, slot, pairing)

  <form on.submit={save(slot, pairing)}>
    <div class="choices">
      <ParcelChoices slot={slot} pairing={pairing}/>
      <AircraftChoices slot={slot} pairing={pairing}/>
      <BatteryChoices slot={slot} pairing={pairing}/>
    </div>
    if @is_overtaken {
      <OvertakenAlert/>
    } else {
      <Verdict outcome={@outcome} costs={@costs}/>
    }
    <footer>
      <EmptyButton slot={slot}/>
      <button type="button" on.click={@open_slot = none}>"Cancel"</button>
      <button class="primary" disabled={@is_overtaken}>
        if @is_overtaken or @outcome.flight.is_ready() { "Save" } else { "Save as held" }
      </button>
    </footer>
  </form>
}

view EmptyButton(slot: Int) {
  if board.plan.slots[slot] is some(saved) {
    <button
      type="button"
      class="ghost aside"
      disabled={@is_overtaken}
      on.click={take_off(saved.parcel)}
    >
      "Empty the slot"
    </button>
  }
}

view ParcelChoices(slot: Int, pairing: Pairing) {
  <fieldset class="parcels">
    <legend>"Parcel"</legend>
    for id, parcel in board.base.parcels {
      if is_elsewhere(id, slot) { continue }
      <label class="choice">
        <input
          type="radio"
          name="parcel"
          checked={id == pairing.parcel}
          on.change={choose_parcel(slot, id)}
        />
        <ParcelLabel parcel={parcel}/>
      </label>
    }
  </fieldset>
}

view AircraftChoices(slot: Int, pairing: Pairing) {
  <fieldset class="fleet">
    <legend>"Aircraft"</legend>
    for id, aircraft in board.base.aircraft {
      option = Pairing { ..pairing, aircraft: id }
      outcome = preview(board.base, board.plan, slot, option)
      <label class="choice">
        <input
          type="radio"
          name="aircraft"
          checked={option == pairing}
          on.change={@draft = option}
        />
        <span class="about">
          <strong>{aircraft.name}</strong>
          <Note
            holds={outcome.flight.holds.filter(hold => hold.cause() == :aircraft)}
            is_needed_later={outcome.is_aircraft_needed_later()}
            otherwise="Free"
          />
        </span>
      </label>
    }
  </fieldset>
}

view BatteryChoices(slot: Int, pairing: Pairing) {
  <fieldset class="batteries">
    <legend>"Battery, and its charge on return"</legend>
    for id, battery in board.base.batteries {
      option = Pairing { ..pairing, battery: id }
      outcome = preview(board.base, board.plan, slot, option)
      <label class="choice">
        <input type="radio" name="battery" checked={option == pairing} on.change={@draft = option}/>
        <span class="about">
          <strong>{battery.name}</strong>
          <Note
            holds={outcome.flight.holds.filter(hold => hold.cause() == :battery)}
            is_needed_later={outcome.is_battery_needed_later()}
            otherwise="Full"
          />
        </span>
        <ReturnGauge flight={outcome.flight} reserve={board.base.settings.reserve}/>
      </label>
    }
  </fieldset>
}

view Note(holds: List<Hold>, is_needed_later: Bool, otherwise: Str) {
  if holds.first() is some(hold) {
    <small class="note bad">{words.brief_hold(hold)}</small>
  } else if is_needed_later {
    <small class="note risky">"Needed later"</small>
  } else {
    <small class="note">{otherwise}</small>
  }
}

view Verdict(outcome: Preview, costs: List<Setback>) {
  flight = outcome.flight

  <div class="findings" aria-live="polite">
    <p class="outcome" class.held={not flight.is_ready()}>
      if flight.is_ready() {
        <strong>"Ready. "</strong>
        "It arrives at {clock.text(flight.delivers_at)} and lands at {clock.text(flight.lands_at)}. "
        "The battery is cool at {clock.text(flight.cooled_at)} "
        "and full at {clock.text(flight.full_again_at)}."
      } else {
        <strong>"Held. "</strong>
        {words.holds(board.base, flight)}
      }
    </p>
    for cost in costs { <Warning>{words.setback(board.base, cost)}</Warning> }
    if outcome.displaced is some(id) {
      <Warning>"The parcel for {board.base.parcels[id].clinic} would go back to waiting."</Warning>
    }
    for clash in outcome.clashes key clash.long_parcel {
      <Warning>{words.clash(board.base, flight, clash)}</Warning>
    }
    for held in outcome.newly_held {
      <Warning>
        "This would hold the {clock.text(held.launches_at)} flight. {words.holds(board.base, held)}"
      </Warning>
    }
  </div>
}
