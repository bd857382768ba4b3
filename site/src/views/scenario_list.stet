// The Scenarios tab, where a queue is kept, and each one that has been has its verdict.
import icons { Icon }
import ../bench
import ../checker
import ../edits
import ../scenarios/shelves { Scenario }
import ../scenarios/verdicts { Verdict }
import ../scenarios/wording { place_text, reason_texts, refusal_text }
import ./editor

// This goes in the tab's title, so that it's seen while the chart is edited.
pub view Tally() {
  if bench.scenarios.all.is_empty() { return }

  " "
  if checker.failing > 0 {
    <span class="tally badge danger">"{checker.failing} failing"</span>
  } else {
    <span class="tally badge success">"0 failing"</span>
  }
}

pub view ScenarioList() {
  <section class="scenarios" aria-label="Scenarios">
    <KeepForm/>
    if bench.scenarios.all.is_empty() {
      <p class="hint">
        "Keep a queue, and it's replayed after every edit. You'll see at once if a watch trips, "
        "or if the machine no longer rests as it does now."
      </p>
    } else {
      <Caveats/>
    }
    <ul tabindex="-1">
      for scenario in bench.scenarios.all { <ScenarioRow scenario={scenario}/> }
    </ul>
  </section>
}

// This isn't in the view, which starts afresh when the window's width changes the layout.
var typed = ""

view KeepForm() {
  var problem: Text? = none

  task forget_problem {
    restart on bench.current, @typed

    @problem = none
  }

  fn keep() {
    events = bench.current.events()
    edits.change(work => work.scenarios.keep(@typed, events, bench.chart)) catch refusal {
      @problem = refusal_text(refusal, events)
      return
    }

    @typed = ""
  }

  <div class="keep">
    <form on.submit={keep()}>
      <input aria-label="Scenario name" placeholder="Name" autocomplete="off" value={edit @typed}/>
      <button>"Keep this queue"</button>
    </form>
    if @problem is some(message) { <p class="danger" role="alert">{message}</p> }
  </div>
}

view Caveats() {
  if editor.mistake is not none {
    <p class="caveat">"The text has a mistake, so these verdicts are for the last good chart."</p>
  }
  if checker.uncounted == 1 {
    <p class="caveat">"1 watch isn't counted, since it's switched off or has a mistake."</p>
  } else if checker.uncounted > 1 {
    <p class="caveat">
      "{checker.uncounted} watches aren't counted, since they're switched off or have mistakes."
    </p>
  }
}

view ScenarioRow(scenario: Scenario) {
  live verdict = checker.by_name.get(scenario.name)

  <li class="scenario" class.failing={@verdict is :fails_at(_)}>
    <header>
      <Icon name={if @verdict is :passes { icons.circle_check } else { icons.circle_x }}/>
      <h3>{scenario.name}</h3>
      <small>{scenario.events.size.with_noun("event", "events")}</small>
    </header>
    if @verdict is some(verdict) { <Outcome verdict={verdict} events={scenario.events}/> }
  </li>
}

view Outcome(verdict: Verdict, events: [Text]) {
  match verdict {
    :passes => <p class="result">"Passes"</p>
    :fails_at(failure) => {
      <p class="result">{place_text(failure, events)}</p>
      for at, reason in reason_texts(failure) key at { <p class="reason">{reason}</p> }
    }
  }
}
