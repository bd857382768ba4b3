// The charts and the work that several files' tests share, and the ways to run a chart's text.
import ./language/parser { parse_chart }
import ./machine/charts { Chart }
import ./machine/engine { run_all }
import ./machine/traces { Trace }
import ./samples { interlocked, pause_with_interlock, resumed_wash, whole_wash }
import ./work { Work }

pub fn chart_of(source: Str) -> Frozen<Chart> { Frozen.of(parse_chart(source)) }

pub fn events_in(text: Str) -> List<Text> { text.words().list().map(word => "{word}") }

pub fn run_text(source: Str, events: Str) -> Trace { run_all(chart_of(source), events_in(events)) }

// A resumed wash forgets that it was tumbling, and heats again.
pub const shallow: Text = interlocked.replace("deep history", "history")

// Gives one of the washer's charts a transition from Program to its own child.
pub fn with_cancel(source: Str) -> Text {
  source.replace(`state Program {`, `state Program { on cancel -> Idle`)
}

// The first event goes from A to B, and the second is ignored.
pub const pair = `button a, b var n = 0 state A { on a -> B } state B`

// The same, but that the second event's signals never stop.
pub const endless_pair =
  `button a, b signal s var n = 0 state A { on a -> B } state B { on b / raise s on s / raise s }`

// That again, without the variable.
pub const endless_at_b =
  `button a, b  signal s  state A { on a -> B }  state B { on b / raise s  on s / raise s }`

// Signals never stop once B is entered.
pub const stuck_in_b =
  `button a, b signal s state A { on a -> B } state B { entry / raise s on s / raise s }`

// The power-on's signals never stop, and n counts them.
pub const runaway = `signal s  var n = 0  state A { entry / raise s  on s / n = n + 1, raise s }`

// The power-on's signals switch the heater on and off again, with no water.
pub const self_test = `button start  signal next  var water = 0, heater = off  `
  + `state Boot { entry / raise next  on next -> Test } `
  + `state Test { entry / heater = on, raise next  exit / heater = off  on next -> Idle } `
  + `state Idle`

// A is only ever passed through, so every rest is in B.
pub const passing_through =
  `button a signal s var n = 0 state A { entry / raise s on s -> B } state B { on a -> A }`

// The chart with the interlock and the usual watches, with Drain, Resume and Wash kept on it.
pub fn three_kept() -> Work {
  var work = whole_wash.work()
  for (name, experiment) in [
    ("Drain", pause_with_interlock),
    ("Resume", resumed_wash),
    ("Wash", whole_wash),
  ] {
    work.scenarios.keep(name, experiment.work().events(), chart_of(interlocked))
  }

  work
}

// The results of those three, on that chart and on `shallow`.
pub const all_pass: List<Text> = ["Passes", "Passes", "Passes"]
pub const resume_fails: List<Text> = ["Passes", "Fails at step 76, in event 6, start", "Passes"]

// 30 scenarios of 60 events, each of which resumes a wash as Resume does.
pub fn full_shelf() -> Work {
  events = resumed_wash.work().events() + List<Text>.filled(54, "timer")
  var work = resumed_wash.work()
  for count in 1..=30 {
    work.scenarios.keep("{count}", events, chart_of(interlocked))
  }

  work
}
