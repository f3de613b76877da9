// Moving Now, recording launches and landings, and taking them back.
part of day

pub fn Day.set_now(edit self, minute: Int) {
  claim succeeds == every it in old @base.launches {
    it.launches_at <= minute and (it.landing?.at else minute) <= minute
  }

  claim if succeeds { now_of(@base) == minute }
  claim @base.launches == old @base.launches

  if @base.launches.map(it => it.last_recorded_at()).max() is some(latest) and minute < latest {
    fail Refusal.before_record(latest)
  }

  if minute != @base.now() { @base.moved_now = minute }
}

// The pairing is the one that the dispatcher saw in the slot, which another tab may have changed.
pub fn Day.launch(edit self, slot: Int, pairing: Pairing) {
  spec is_ready = flies(old @base, old @plan.slots, slot) and old @plan.slots[slot] == pairing
  spec is_away = any it in old @base.launches {
    it.landing is none
      and (it.pairing.aircraft == pairing.aircraft or it.pairing.battery == pairing.battery)
  }

  claim succeeds == (is_ready and not is_away)
  claim if fails { identical(self, old self) }

  // No battery leaves before it has landed, cooled and charged, nor any aircraft before it has
  // landed and turned around.
  spec minute = readiness.launch(old @base, slot)
  claim every earlier in old @base.launches {
    if succeeds { is_done_with(old @base, earlier, pairing, minute) }
  }

  claim if succeeds { has_made_up_reading(old @base, pairing.battery, minute) }
  claim if succeeds {
    now_of(@base) == minute
      and @base.launches.last() is some(added)
      and @base.launches == old @base.launches + [added]
      and leaves_as_estimated(old @base, slot, pairing, added)
  }

  planned = flight_in(forecast(@base, @plan), slot) else fail Refusal.not_ready
  if not planned.is_ready() or planned.pairing != pairing { fail Refusal.not_ready }
  if @base.launches.first_where(it => it.is_in_air() and it.shares_parts_with(pairing))
      is some(away) {
    fail Refusal.not_landed(away)
  }

  proof ready_has_waited(@base, @plan.slots, slot, pairing)

  // The earlier flights that haven't left have now missed their slots, so they wear nothing.
  flight = assess(@base, [], slot, pairing)
  if flight.launches_at > @base.now() { @base.moved_now = flight.launches_at }
  @plan = @plan.without(it => it.parcel == pairing.parcel)
  @base.launches.push(Launch {
    slot,
    pairing,
    capacity: flight.capacity,
    energy: flight.energy,
    launches_at: flight.launches_at,
    delivers_at: flight.delivers_at,
    due_at: flight.lands_at,
  })
}

spec fn leaves_as_estimated(base: Base, slot: Int, pairing: Pairing, added: Launch) -> Bool {
  added.slot == slot
    and added.pairing == pairing
    and added.launches_at == readiness.launch(base, slot)
    and added.delivers_at == delivery(base, slot, pairing)
    and added.due_at == readiness.landing(base, slot, pairing)
    and added.energy == energy_of(base, pairing)
    and added.capacity == capacity_left(base, pairing.battery)
    and is_above_reserve(base, added.capacity, added.energy)
    and added.landing is none
}

pub fn Day.land(edit self, slot: Int, landing: Landing) {
  claim differ_by_landing(old @base.launches, @base.launches, slot)
  claim if succeeds {
    now_of(@base) == max(now_of(old @base), landing.at)
      and any it in @base.launches { it.slot == slot and it.landing == landing }
  }

  index =
    @base.launches.find_where(it => it.slot == slot and it.is_in_air()) else fail Refusal.not_in_air
  launches_at = @base.launches[index].launches_at
  if landing.at <= launches_at { fail Refusal.not_after_launch(launches_at) }
  if landing.at > @base.now() { @base.moved_now = landing.at }
  @base.launches[index].landing = landing
}

pub fn Day.take_back_landing(edit self, slot: Int) {
  claim differ_by_landing(old @base.launches, @base.launches, slot)
  claim now_of(@base) == now_of(old @base)

  // No later launch is left relying on a landing that's no longer recorded.
  claim every index, was in old @base.launches {
    every later in old @base.launches {
      if later.slot > was.slot
          and (later.pairing.aircraft == was.pairing.aircraft
            or later.pairing.battery == was.pairing.battery) {
        @base.launches[index] == was
      }
    }
  }

  index = @base.launches.find_where(it => it.slot == slot and not it.is_in_air())
    else fail Refusal.no_landing
  pairing = @base.launches[index].pairing
  next = @base.launches.first_where(it => it.slot > slot and it.shares_parts_with(pairing))
  if next is some(launched) { fail Refusal.launched_again(launched) }
  @base.launches[index].landing = none
}

// Its landing has to be taken back first. Neither of its parts can launch again without one.
pub fn Day.take_back_launch(edit self, slot: Int) {
  claim every it in old @base.launches { it.slot == slot or @base.launches.has(it) }
  claim now_of(@base) == now_of(old @base)

  index =
    @base.launches.find_where(it => it.slot == slot and it.is_in_air()) else fail Refusal.not_in_air
  launched = @base.launches.remove(index)
  @plan = @plan.filling(slot, launched.pairing)
}

// They're the same flights with the same figures, and only this slot's landing can differ.
spec fn differ_by_landing(before: [Launch], after: [Launch], slot: Int) -> Bool {
  after.size == before.size and every index, was in before {
    after[index] == was or (was.slot == slot and has_same_figures(was, after[index]))
  }
}

spec fn has_same_figures(was: Launch, now: Launch) -> Bool {
  (now.slot, now.pairing, now.capacity, now.energy)
      == (was.slot, was.pairing, was.capacity, was.energy)
    and (now.launches_at, now.delivers_at, now.due_at)
      == (was.launches_at, was.delivers_at, was.due_at)
}
