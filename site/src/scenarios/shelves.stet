// The scenarios that a designer has kept, in the order that they were kept.
import json { Json }
import unicode
import ../machine/charts { Chart }
import ../machine/engine { run_all }
import ../machine/traces { Trace }
import ./expectations { Expectation, Obstacle }

pub const max_scenarios = 30
pub const max_name = 60

pub data Scenario { key name: Text, events: List<Text>, expected: Expectation }

pub type Refusal = blank_name | long_name | taken_name(Text) | full | cannot_run(Obstacle)

// These claims are also tested as a saved shelf is read.
pub type Shelf { pub readonly all: List<Scenario> = [] }
  claim @all.size <= max_scenarios
  claim every scenario in @all { 1 <= scenario.name.char_count() <= max_name }
  claim every scenario in @all { unicode.trim(scenario.name) == scenario.name }
  claim every scenario in @all { scenario.expected.fits(scenario.events.size) }
  // allow(slow-guard): the first claim keeps the list short.
  claim every later in 0..@all.size {
    every earlier in 0..later { @all[earlier].name != @all[later].name }
  }

pub Shelf is Json

pub fn Shelf.new() -> Shelf { Shelf {} }

// Returns none unless the page could have kept these.
pub fn Shelf.of(take all: List<Scenario>) -> Shelf? {
  claim if result is some(shelf) { shelf.all == all }
  claim every shelf: Shelf {
    if shelf.all == all { result is not none }
  }

  if all.size > max_scenarios { return none }
  for place, scenario in all {
    if not 1 <= scenario.name.char_count() <= max_name { return none }
    if unicode.trim(scenario.name) != scenario.name { return none }
    if not scenario.expected.fits(scenario.events.size) { return none }
    if all[..place].any(earlier => earlier.name == scenario.name) { return none }
  }

  Shelf { all }
}

pub fn Shelf.find(self, name: Str) -> Size? { @all.find_where(scenario => scenario.name == name) }

spec fn Shelf.is_free(self, name: Str, own: Size?) -> Bool {
  1 <= name.char_count() <= max_name
    and every place, scenario in @all { place == own or scenario.name != name }
}

// The name as it would be stored, if no scenario but the one at `own` has it.
fn Shelf.free_name(self, typed: Str, own: Size? = none) -> Text {
  name = unicode.trim(typed)
  if name.char_count() == 0 { fail Refusal.blank_name }
  if name.char_count() > max_name { fail Refusal.long_name }
  if @find(name) is some(place) and place != own { fail Refusal.taken_name(name) }
  name
}

spec fn is_obstructed(run: Trace) -> Bool {
  any step in run.steps { step.happening is :refuse(_) | :give_up }
}

fn expectation_on(chart: Frozen<Chart>, events: [Text]) -> Expectation {
  claim fails == is_obstructed(run_all(chart, events))
  claim if succeeds {
    result.fits(events.size) and result.is_copy_of(run_all(chart, events))
  }

  Expectation.of_run(run_all(chart, events)) catch obstacle { fail Refusal.cannot_run(obstacle) }
}

pub fn Shelf.keep(edit self, typed: Str, events: [Text], chart: Frozen<Chart>) {
  spec run = run_all(chart, events)
  claim succeeds
    == (old @all.size < max_scenarios
      and (old self).is_free(unicode.trim(typed), none)
      and not is_obstructed(run))
  claim if fails { identical(self, old self) }
  claim if succeeds {
    @all.last() is some(kept)
      and @all == old @all + [kept]
      and kept.name == unicode.trim(typed)
      and kept.events == events
      and kept.expected.is_copy_of(run)
  }

  if @all.size >= max_scenarios { fail Refusal.full }
  name = @free_name(typed)
  @all.push(Scenario { name, events, expected: expectation_on(chart, events) })
}

pub fn Shelf.accept(edit self, place: Size, chart: Frozen<Chart>) {
  require place < @all.size
  spec run = run_all(chart, (old @all)[place].events)
  claim fails == is_obstructed(run)
  claim if fails { identical(self, old self) } else { @all[place].expected.is_copy_of(run) }
  claim @all == (old @all).with_item_at(place, Scenario {
    ..(old @all)[place],
    expected: @all[place].expected,
  })

  @all[place].expected = expectation_on(chart, @all[place].events)
}

pub fn Shelf.rename(edit self, place: Size, typed: Str) {
  require place < @all.size
  claim succeeds == (old self).is_free(unicode.trim(typed), place)
  claim if fails { identical(self, old self) } else { @all[place].name == unicode.trim(typed) }
  claim @all
    == (old @all).with_item_at(place, Scenario { ..(old @all)[place], name: @all[place].name })

  @all[place].name = @free_name(typed, own: place)
}

pub fn Shelf.remove(edit self, place: Size) {
  require place < @all.size
  claim @all == (old @all).without(place)

  _ = @all.remove(place)
}
