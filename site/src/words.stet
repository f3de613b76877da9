// How the page words its figures and its findings.
import ./rules/base { Base }
import ./rules/clashes { Clash }
import ./rules/clock
import ./rules/day { Refusal }
import ./rules/forecast { Flight, Hold, flight_of }
import ./rules/last_resort { LastResort }
import ./rules/launches { Launch }
import ./rules/offers { Offer }
import ./rules/openings { soonest_delivery }
import ./rules/parcel { Parcel, ParcelId }
import ./rules/plan { Pairing, Plan }
import ./rules/setbacks { Setback }
import ./rules/swaps { Change }

pub fn kilograms(grams: Int) -> Text {
  var digits = "{grams / 1000}.{(grams % 1000).zero_pad(3)}"
  while digits.ends_with("0") and not digits.ends_with(".0") { digits.truncate(digits.size - 1) }

  "{digits} kg"
}

pub fn route(parcel: Parcel) -> Text { "{parcel.distance} km {parcel.bearing.label}" }

pub fn parcel_details(parcel: Parcel) -> Text {
  figures = "{kilograms(parcel.weight)} · {route(parcel)}"
  if parcel.contents.is_empty() { figures } else { "{figures} · {parcel.contents}" }
}

pub fn return_charge(flight: Flight) -> Text {
  tenths = flight.return_charge()
  if tenths < 0 { "Runs out" } else { "{tenths / 10}.{tenths % 10}%" }
}

pub fn holds(base: Base, flight: Flight) -> Text {
  flight.holds.map(hold => hold_reason(base, flight, hold)).join(" ")
}

fn hold_reason(base: Base, flight: Flight, hold: Hold) -> Text {
  aircraft = base.aircraft[flight.pairing.aircraft]
  battery = base.batteries[flight.pairing.battery].name
  match hold {
    :missed_slot => "It has missed its slot."
    :already_launched => "Its parcel or its slot has been launched already."
    :below_reserve if flight.energy > flight.capacity =>
      "The trip takes {flight.energy} Wh, and {battery} holds only {flight.capacity} Wh."
    :below_reserve => "{battery} would return with {return_charge(flight)}, and has to stay above {base.settings.reserve}%."
    :battery_busy(until) => "{battery} isn't cooled and charged until {clock.text(until)}."
    :aircraft_busy(until) => "{aircraft.name} isn't free until {clock.text(until)}."
    :not_packed(until) => "The parcel isn't packed until {clock.text(until)}."
    :too_heavy => "{aircraft.name} carries at most {kilograms(aircraft.max_load)}."
    :too_windy => "{aircraft.name} can't fly in more than {aircraft.max_wind} km/h of wind."
    :battery_out_of_service => "{battery} is out of service."
    :aircraft_out_of_service => "{aircraft.name} is out of service."
  }
}

pub fn brief_hold(hold: Hold) -> Text {
  match hold {
    :missed_slot => "Missed its slot"
    :already_launched => "Launched already"
    :below_reserve => "Too weak"
    :battery_busy(until) | :aircraft_busy(until) => "Busy until {clock.text(until)}"
    :not_packed(until) => "Packed at {clock.text(until)}"
    :too_heavy => "Too heavy for it"
    :too_windy => "Too windy for it"
    :battery_out_of_service | :aircraft_out_of_service => "Out of service"
  }
}

pub fn refusal(base: Base, refused: Refusal) -> Text {
  match refused {
    :closed_slot(slot) => {
      state = if base.is_past(slot) { "is past" } else { "has been launched" }
      "The {clock.text(base.settings.launch_time(slot))} slot {state}, so nothing can be put there."
    }
    :before_record(minute) =>
      "Now can't be before {clock.text(minute)}, when a launch or a landing is recorded."
    :not_ready => "That flight is no longer ready."
    :not_landed(away) => "{flight_name(base, away)} hasn't landed, and has {hardware(base, away.pairing)}. Record its landing first."
    :not_in_air => "That flight is no longer in the air."
    :not_after_launch(minute) => "The landing has to be after the launch, at {clock.text(minute)}."
    :no_landing => "That flight no longer has a landing to take back."
    :launched_again(next) => "This landing can't be taken back, since {flight_name(base, next)} has left with its aircraft or battery."
    :has_flown(launched) =>
      "This can't be removed, since {flight_name(base, launched)} has been launched."
    :still_in_air(away) =>
      "{flight_name(base, away)} is still in the air. Record its landing first."
    :slot_times_fixed => "The slots' times can't change once a flight has been launched."
    :too_few_slots(needed) =>
      "The flights on the board need {needed} slots. Move the last ones first."
  }
}

pub fn flight_name(base: Base, launched: Launch) -> Text {
  "{base.parcels[launched.pairing.parcel].clinic} at {clock.text(launched.launches_at)}"
}

fn hardware(base: Base, pairing: Pairing) -> Text {
  "{base.aircraft[pairing.aircraft].name} and {base.batteries[pairing.battery].name}"
}

pub fn clash(base: Base, short: Flight, found: Clash) -> Text {
  near = base.parcels[short.pairing.parcel]
  far = base.parcels[found.long_parcel]
  battery = base.batteries[short.pairing.battery].name
  "{near.clinic} ({near.distance} km) takes {battery}, the only battery fit for "
    + "{far.clinic} ({far.distance} km) at {clock.text(found.wanted_at)}. "
    + "It isn't full again until {clock.text(short.full_again_at)}."
}

pub fn setback(base: Base, found: Setback) -> Text {
  fate = match found.now {
    some(minute) => "arrive until {clock.text(minute)}, in place of {clock.text(found.was)}"
    none => "go at all"
  }

  "The urgent parcel for {base.parcels[found.parcel].clinic} then couldn't {fate}."
}

pub fn waiting_for(base: Base, urgent: ParcelId) -> Text {
  "Routine parcels wait for the urgent one for {base.parcels[urgent].clinic}, since they might delay it."
}

pub fn steps(base: Base, plan: Plan, flights: [Flight], offer: Offer) -> List<Text> {
  match offer {
    :ordinary_swap(swap) => swap.changes.filter_map(wanted => {
      some(change(base, try flight_of(flights, wanted.pairing.parcel), wanted))
    })
    :last_resort(resort) => last_resort_steps(base, plan, flights, resort)
  }
}

fn last_resort_steps(base: Base, plan: Plan, flights: [Flight], resort: LastResort) -> List<Text> {
  now = forecast.assess(base, [], resort.slot, resort.pairing)
  var lines = resort.sent_back.map(id => "{base.parcels[id].clinic} goes back to waiting")
  clinic = base.parcels[now.pairing.parcel].clinic
  arrival = "{clinic} arrives at {clock.text(now.delivers_at)}"
  was = flight_of(flights, now.pairing.parcel) else {
    soonest = soonest_delivery(base, plan, flights, now.pairing.parcel)
    return lines + [
      "{clinic} takes the {clock.text(now.launches_at)} slot, with {hardware(base, now.pairing)}",
      arrival + (soonest.map(minute => " in place of {clock.text(minute)}") else ""),
    ]
  }

  if now.slot != was.slot or now.pairing != was.pairing {
    lines.push(change(base, was, Change { slot: now.slot, pairing: now.pairing }))
  }

  if now.delivers_at > was.delivers_at {
    lines.push("{arrival} in place of {clock.text(was.delivers_at)}")
  }

  lines
}

// One flight's part in a swap.
fn change(base: Base, was: Flight, wanted: Change) -> Text {
  (from, to) = (was.pairing, wanted.pairing)
  var parts = List<Text>()
  if wanted.slot != was.slot {
    launch = base.settings.launch_time(wanted.slot)
    parts.push("moves from {clock.text(was.launches_at)} to {clock.text(launch)}")
  }

  if to.aircraft != from.aircraft { parts.push("flies on {base.aircraft[to.aircraft].name}") }
  if to.battery != from.battery {
    parts.push(
      "takes {base.batteries[to.battery].name} in place of {base.batteries[from.battery].name}"
    )
  }

  "{base.parcels[to.parcel].clinic} {parts.join(" and ")}"
}

expect [2000, 1200, 1250, 5].map(kilograms) == ["2.0 kg", "1.2 kg", "1.25 kg", "0.005 kg"]
