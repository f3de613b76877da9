// The minute of the day that the timeline and the map are showing.
import ./board
import ./rules/charging { full_by_reading }

// Until Now is moved, the page opens a little way in, when there are aircraft in the air to see.
var chosen: Int = board.base.moved_now else (board.base.settings.first_launch + 22)
var has_opened = false
pub var is_playing = false

pub live start = board.base.earliest_minute()
pub live end = (@recharges + [@slots_end, @now]).max() else @start
pub live minute = @chosen.clamp(@start, @end)

live now = board.base.now()
live slots_end = board.base.settings.launch_time(board.plan.slots.size)
live readings = board.base.readings

live recharges = board.all_flights.filter(it => it.is_ready()).map(it => it.full_again_at)
  + @readings.filter_map(
    (id, _) => some(full_by_reading(board.base, id, try board.base.current_reading(id)))
  )

pub fn move_to(wanted: Int) {
  @is_playing = false
  @chosen = wanted
}

pub fn play_or_pause() {
  if not @is_playing and @minute == @end { @chosen = @start }
  @is_playing = not @is_playing
}

// This also hears Undo, and other tabs.
task follow_now {
  restart on @now, @readings

  if @has_opened { move_to(@now) }
  @has_opened = true
}

task play {
  run while @is_playing

  while @minute < @end {
    await sleep(60ms)
    @chosen = @minute + 1
  }

  @is_playing = false
}
