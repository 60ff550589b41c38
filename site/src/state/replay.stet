// Plays the close-up's span over and over, so that a stutter can be seen as a player sees it.
import ../rules/rate { millisecond, second }
import ./camera

// A shorter span is slowed down to last this long.
const shortest_lap = 3 * second

// Over a longer span, a stutter would move the dot by too little to see.
const longest_span = 10 * second

var is_wanted = false
var progress = 0.0

pub live is_possible = camera.shown.size() <= longest_span
pub live is_playing = @is_wanted and @is_possible
pub live now = camera.shown.time_at(@progress)

live lap = max(camera.shown.size(), shortest_lap)
pub live times_slower = F64(@lap) / F64(camera.shown.size())

pub fn toggle() {
  @is_wanted = @is_possible and not @is_playing
  @progress = 0.0
}

task play {
  run while @is_playing

  var last_frame = await Window.next_frame()
  loop {
    frame = await Window.next_frame()
    laps = @progress + (frame - last_frame) * F64(millisecond) / F64(@lap)
    @progress = laps - laps.floor()
    last_frame = frame
  }
}
