// Where the replay is in the run. The whole run is worked out beforehand, so going back is only a
// matter of showing an earlier step.
import ./bench
import ./machine/traces { Trace }
import ./replay/narration { narrate }
import ./replay/places
import ./replay/watches { first_stop }

pub table Pace | label: Str | delay: Duration {
  slow         | "Slow"     | 1800ms
  steady       | "Steady"   | 450ms
  fast         | "Fast"     | 80ms
}

var cursor: Int = places.end_of_turn(bench.run.steps, 0)
pub var is_playing = false
pub var pace = Pace.steady

pub live last = bench.run.steps.size - 1
pub live at: Size = @cursor.clamp(0, @last)
pub live step = bench.run.steps[@at]
pub live narration = narrate(bench.run, @at)

// The watches that have just turned true.
pub live tripped = bench.reports
  .filter(report => report.watch.is_on and report.trips.has(@at))
  .map(report => report.watch.text)

task advance {
  run while @is_playing
  restart on @pace

  loop {
    await sleep(@pace.delay)
    take_step()
  }
}

fn take_step() {
  @cursor = @at + 1
  if @at == @last or bench.stops.has(@at) { @is_playing = false }
}

// At the end of the run, this plays it again from the beginning.
pub fn play_or_stop() {
  @is_playing = not @is_playing
  if not @is_playing { return }
  if @at == @last { @cursor = 0 } else { take_step() }
}

pub fn set_pace(chosen: Pace) { @pace = chosen }

pub fn go_to(place: Int) {
  @is_playing = false
  @cursor = place.clamp(0, @last)
}

// The start is where the power is on, and no event has arrived.
pub fn go_to_start() { go_to(places.end_of_turn(bench.run.steps, 0)) }

pub fn finish_event() {
  go_to(first_stop(bench.stops, @at, places.next_rest(bench.run.steps, @at)))
}

pub fn rewind_event() { go_to(places.previous_rest(bench.run.steps, @at)) }

// Keeps the replay's place, as far as that makes sense, once the run has been changed.
pub fn carry_over(before: Trace, was_at: Size) {
  place = places.carried_over(before, was_at, bench.run)
  if place != was_at or place == @last { go_to(place) }
}
