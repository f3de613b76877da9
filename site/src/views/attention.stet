// The board's warnings, each with a swap that would clear it.
import icons { Icon }
import widgets/toasts
import ../board
import ../rules/clock
import ../rules/launches { Launch }
import ../rules/offers { offer }
import ../rules/parcel { ParcelId }
import ../rules/setbacks { setbacks }
import ../troubles { Trouble, troubles }
import ../words
import ./labels { Warning }
import ./landing_form

// Each card searches for a swap, and a gale can hold every flight at once.
const shown_at_first = 3

pub view Attention() {
  var shows_all = false
  live all = troubles(board.base, board.plan, board.flights, board.battery_clashes)
  live overdue = board.base.launches.filter(it => it.is_overdue(board.base.now()))
  live shown = if @shows_all { @all.size } else { min(@all.size, shown_at_first) }

  <section class="panel attention" aria-label="Needs attention" tabindex="-1">
    <header><h2>"Needs attention"</h2></header>
    if @all.is_empty() and @overdue.is_empty() {
      <p class="calm">
        <Icon name={icons.circle_check}/>"No flight is held, and no long trip has lost its battery."
      </p>
    }
    for launched in @overdue { <OverdueCard launched={launched}/> }
    for trouble in @all[..@shown] { <TroubleCard trouble={trouble}/> }
    if @all.size > shown_at_first {
      <button class="link" on.click={@shows_all = not @shows_all}>
        if @shows_all { "Show fewer" } else { "Show {@all.size - @shown} more" }
      </button>
    }
  </section>
}

view OverdueCard(launched: Launch) {
  parcel = board.base.parcels.get(launched.pairing.parcel) else return

  <article class="trouble">
    <header>
      <h3>"{words.flight_name(board.base, launched)} is overdue"</h3>
      if parcel.is_urgent { <span class="badge urgent">"Urgent"</span> }
    </header>
    <p class="reason">
      "It was due back at {clock.text(launched.due_at)}. Until its landing is recorded, it's taken to land at Now."
    </p>
    <button class="small land" on.click={landing_form.open(launched.slot)}>
      "Record the landing of {parcel.clinic}"
    </button>
  </article>
}

view TroubleCard(trouble: Trouble) {
  <article class="trouble">
    <header>
      <h3>{trouble.title}</h3>
      if trouble.is_urgent { <span class="badge urgent">"Urgent"</span> }
    </header>
    if not trouble.reason.is_empty() { <p class="reason">{trouble.reason}</p> }
    for index, clash in trouble.clashes key index {
      <Warning>{clash}</Warning>
    }
    <CardOffer parcel={trouble.parcel}/>
  </article>
}

view CardOffer(parcel: ParcelId) {
  live offered = offer(board.base, board.plan, parcel)
  live steps = @offered.map(it => words.steps(board.base, board.plan, board.flights, it)) else []
  live costs = match @offered {
    some(:last_resort(resort)) => setbacks(board.base, board.plan, resort.applied_to(board.plan))
    else => []
  }

  fn accept() {
    chosen = @offered else return
    toasts.show("{@steps.join(". ")}.", kind: :success)
    board.change(day => day.plan = chosen.applied_to(day.plan))
  }

  load = board.base.parcels.get(parcel) else return

  if not load.is_urgent and board.routine_turn is :wait_for(first) {
    <p class="muted no-swap">"No swap is offered yet. {words.waiting_for(board.base, first)}"</p>
  } else if @offered is none {
    <p class="muted no-swap">
      "No swap was found that clears this without holding another flight or delaying an urgent parcel."
    </p>
  } else {
    <div class="swap">
      <ul>
        for index, step in @steps key index { <li>{step}</li> }
      </ul>
      // The second click of a double click would land on the next card's button.
      <button
        class="small"
        aria-label="Swap for {load.clinic}"
        on.click={if event.click_count < 2 { accept() }}
      >
        <Icon name={icons.arrow_left_right}/>"Swap"
      </button>
    </div>
    for cost in @costs { <Warning>{words.setback(board.base, cost)}</Warning> }
  }
}
