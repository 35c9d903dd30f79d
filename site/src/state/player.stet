// Where the playhead is, and whether it's moving.
import ../rules/playhead { heard_at }
import ../rules/times { Tenths }
import ./studio

const tick = 100ms

pub var is_playing = false

// An edit may shorten the lesson and leave this past its end, so other files read `position`.
var wanted: Tenths = 0
var jumps = 0

pub live position = min(@wanted, studio.timeline.end)
pub live heard = heard_at(studio.timeline, @position)

pub fn seek(time: Tenths) {
  @wanted = time.clamp(0, studio.timeline.end)
  @jumps += 1
}

pub fn toggle() {
  if not @is_playing and @position == studio.timeline.end { seek(0) }
  @is_playing = not @is_playing
}

pub fn pause() { @is_playing = false }

pub fn play_from(time: Tenths) {
  seek(time)
  @is_playing = true
}

pub fn next_line() { seek(@heard?.line.span.end else studio.timeline.end) }

// While it's playing, the playhead has always just left the start of a line, so this looks past
// that.
pub fn previous_line() {
  from = if @is_playing { @heard?.line.span.start else @position } else { @position }
  seek(heard_at(studio.timeline, from - 1)?.line.span.start else 0)
}

// Timers run late, so the position comes from the clock and not from a count of ticks.
task advance {
  run while @is_playing
  restart on @jumps

  began = Clock.monotonic()
  from = copy @position
  while @wanted < studio.timeline.end {
    await sleep(tick)
    @wanted = min(from + (Clock.monotonic() - began).ms() / tick.ms(), studio.timeline.end)
  }

  @is_playing = false
}

task rewind_for_each_lesson {
  restart on studio.open_id

  (@wanted, @is_playing) = (0, false)
}
