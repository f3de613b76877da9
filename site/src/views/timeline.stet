// Each battery's charge through the day, as it flies, cools and charges.
import icons { Icon }
import ../board
import ../lettering { pixels_for }
import ../playhead
import ../rules/battery { Battery, BatteryId }
import ../rules/clock
import ../rules/cycle { Phase, Span }
import ../rules/forecast { battery_outlook }

const most_ticks = 7

// This many fit in the height that timeline.css gives the lanes.
const most_lanes = 6

live so_far = board.base.as_of(playhead.minute)

// How far along the timeline a minute is, as a percentage.
fn along(minute: Int) -> F64 {
  F64(minute - playhead.start) * 100.0 / F64(playhead.end - playhead.start)
}

fn ticks(start: Int, end: Int) -> List<Int> {
  step = (end - start).ceil_div(60 * most_ticks) * 60
  first = start.round_up(step)
  List.filled_by(most_ticks, index => first + index * step).filter(minute => minute <= end)
}

pub view Timeline() {
  live widest_name = board.base.batteries.map((_, it) => pixels_for(it.name, is_bold: true)).max()

  <section class="panel timeline" aria-label="Batteries through the day">
    <header>
      <h2>"Batteries through the day"</h2>
      if board.base.batteries.size > most_lanes {
        <small class="more">"Scroll for all {board.base.batteries.size}."</small>
      }
      <ul class="legend">
        for phase in Phase.all { <li class="is-{phase.name}">{phase.name}</li> }
        <li class="is-full">"full"</li>
        if playhead.start < board.base.now() { <li class="is-past">"past"</li> }
        <li class="is-reserve">"{board.base.settings.reserve}% reserve"</li>
      </ul>
    </header>
    <div class="lanes" style.--widest-name="{@widest_name else 0}px">
      for id, battery in board.base.batteries { <Lane id={id} battery={battery}/> }
      <Scrubber/>
    </div>
  </section>
}

view Lane(id: BatteryId, battery: Battery) {
  live spans = cycle.spans(board.base, board.all_flights, id)
  live current = @spans.first_where(span => span.covers(playhead.minute))

  <div class="lane" class.withdrawn={not battery.is_in_service}>
    <div class="name">
      <strong data-tip={battery.name}>{battery.name}</strong>
      <small class="capacity">
        "{battery_outlook(@so_far, board.flights, id, playhead.minute).capacity} Wh"
      </small>
    </div>
    <div class="track">
      for span in @spans { <Stretch span={span}/> }
      <span class="reserve" style.bottom="{board.base.settings.reserve}%"></span>
      if playhead.start < board.base.now() {
        <span class="elapsed" style.width="{along(board.base.now())}%"></span>
      }
      <span class="cursor" style.left="{along(playhead.minute)}%"></span>
    </div>
    <div class="state">
      if @current is some(span) {
        <span class="doing">"{span.percent_at(playhead.minute)}%, {span.phase.name}"</span>
        <small class="until">"until {clock.text(cycle.phase_ends_at(@spans, span))}"</small>
      } else {
        <span class="doing">
          if battery.is_in_service { "Full" } else { "Out of service" }
        </span>
      }
    </div>
  </div>
}

view Stretch(span: Span) {
  clinic = span.parcel.map(id => board.base.parcels.get(id)?.clinic else "") else ""
  tip = "{clock.text(span.from)} to {clock.text(span.until)}: {span.phase.name}"
    + (if clinic.is_empty() { "" } else { " to {clinic} and back" })

  <span
    class="stretch is-{span.phase.name}"
    role="img"
    aria-label={tip}
    data-tip={tip}
    style.left="{along(span.from)}%"
    style.right="{100.0 - along(span.until)}%"
  >
    <svg viewBox="0 0 1 1000" preserveAspectRatio="none">
      <polygon points="0,{1000 - span.first_charge} 1,{1000 - span.last_charge} 1,1000 0,1000"/>
    </svg>
    <span class="bound-for">{clinic}</span>
  </span>
}

view Scrubber() {
  <div class="scrubber">
    <button
      class="icon small"
      aria-label={if playhead.is_playing { "Pause" } else { "Play the day" }}
      on.click={playhead.play_or_pause()}
    >
      <Icon name={if playhead.is_playing { icons.pause } else { icons.play }}/>
    </button>
    <div class="axis">
      <input
        type="range"
        aria-label="Time of day"
        aria-valuetext={clock.text(playhead.minute)}
        min={playhead.start}
        max={playhead.end}
        value={playhead.minute}
        on.input={playhead.move_to(value)}
      />
      for minute in ticks(playhead.start, playhead.end) {
        <small class="tick" style.left="{along(minute)}%">{clock.text(minute)}</small>
      }
    </div>
    <strong class="now">{clock.text(playhead.minute)}</strong>
  </div>
}
