// The minute of the day that the timeline and the map are showing.
import ./board

// The page opens a little way in, when there are aircraft in the air to see.
var minutes_in = 22
pub var is_playing = false

pub live start: Int = board.base.settings.first_launch
pub live end = max(@last_recharge else 0, board.base.settings.launch_time(board.plan.slots.size))
pub live minute = min(@start + @minutes_in, @end)

live last_recharge = board.all_flights.filter(it => it.is_ready()).map(it => it.recharged_at).max()

pub fn move_to(wanted: Int) {
  @is_playing = false
  @minutes_in = max(wanted - @start, 0)
}

pub fn play_or_pause() {
  if not @is_playing and @minute == @end { @minutes_in = 0 }
  @is_playing = not @is_playing
}

task play {
  run while @is_playing

  while @minute < @end {
    await sleep(60ms)
    @minutes_in += 1
  }

  @is_playing = false
}
