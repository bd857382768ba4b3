// The Scenarios tab, where a queue is kept, and each one that has been has its verdict.
import icons { Icon }
import ../bench
import ../checker
import ../edits
import ../player
import ../scenarios/shelves { Scenario }
import ../scenarios/verdicts { Failure, Verdict }
import ../scenarios/wording { place_text, reason_texts, refusal_text }
import ../work { queue_of }
import ./alert { Alert }
import ./side

// The ids of what's scrolled into view. Only one scenario is renamed at a time.
fn row_id(place: Int) -> HtmlName { "scenario-{place}" }
fn answer_id(place: Int) -> HtmlName { "accept-answer-{place}" }
const rename_alert_id = "rename-problem"

// This goes in the tab's title, so that it's seen while the chart is edited.
pub view Tally() {
  if bench.scenarios.all.is_empty() { return }

  " "
  if checker.is_checking {
    <span class="tally badge">"checking…"</span>
  } else if checker.failing > 0 {
    <span class="tally badge danger">"{checker.failing} failing"</span>
  } else {
    <span class="tally badge success">"0 failing"</span>
  }
}

pub view ScenarioList() {
  <section class="scenarios" aria-label="Scenarios">
    <KeepForm/>
    if bench.scenarios.all.is_empty() {
      <p class="hint">
        "Keep a queue, and it's replayed after every edit. You'll see at once if a watch trips, "
        "or if the machine no longer rests as it does now."
      </p>
    } else {
      <Caveats/>
    }
    <ul tabindex="-1" class.stale={checker.is_checking}>
      for place, scenario in bench.scenarios.all {
        <ScenarioRow place={place} scenario={scenario}/>
      }
    </ul>
  </section>
}

// This isn't in the view, which starts afresh when the window's width changes the layout.
var typed = ""

view KeepForm() {
  var problem: Text? = none

  task forget_problem {
    restart on bench.current, @typed

    @problem = none
  }

  fn keep() {
    events = bench.current.events()
    edits.change(work => work.scenarios.keep(@typed, events, bench.chart)) catch refusal {
      @problem = refusal_text(refusal, events)
      return
    }

    @typed = ""
    Window.scroll_into_view(row_id(bench.scenarios.all.size - 1))
  }

  <div class="keep">
    <form on.submit={keep()}>
      <input aria-label="Scenario name" placeholder="Name" autocomplete="off" value={edit @typed}/>
      <button>"Keep this queue"</button>
    </form>
    <Alert problem={@problem}/>
  </div>
}

view Caveats() {
  if bench.mistake is not none {
    <p class="caveat">"The text has a mistake, so these verdicts are for the last good chart."</p>
  }
  if checker.uncounted == 1 {
    <p class="caveat">"1 watch isn't counted, since it's switched off or has a mistake."</p>
  } else if checker.uncounted > 1 {
    <p class="caveat">
      "{checker.uncounted} watches aren't counted, since they're switched off or have mistakes."
    </p>
  }
}

action show(scenario: Scenario) {
  skip if running

  if not await edits.start_over(work => work.queue = queue_of(scenario.events)) { return }
  if checker.verdict_on(scenario) is :fails_at(failure) { player.go_to(failure.step) }
  side.show_trace()
}

// The scenario that's being renamed, and what has been typed for it.
var renamed: Text? = none
var new_name = ""

task stop_renaming_what_has_gone {
  restart on bench.scenarios

  if @renamed is some(name) and bench.scenarios.find(name) is none { @renamed = none }
}

view ScenarioRow(place: Size, scenario: Scenario) {
  var problem: Text? = none
  var was_accepted = false
  live verdict = checker.by_name.get(scenario.name)
  live still_trips = @was_accepted and @verdict is :fails_at(Failure { reason: :trips(_), .. })
  live has_answer = @problem is not none or @still_trips

  task forget_accepting {
    restart on bench.current.source, bench.watches

    (@problem, @was_accepted) = (none, false)
  }

  fn accept() {
    edits.change(work => work.scenarios.accept(place, bench.chart)) catch refusal {
      @problem = refusal_text(refusal, scenario.events)
      return
    }

    @was_accepted = true
  }

  action accept_and_show_answer() {
    restart if running

    accept()

    // Whether there's an answer depends on the new verdict, which comes with the next draw.
    await next_draw()
    if @has_answer { Window.scroll_into_view(answer_id(place)) }
  }

  <li id={row_id(place)} class="scenario" class.failing={@verdict is :fails_at(_)}>
    <header>
      <Icon name={icon_for(@verdict)}/>
      <h3>{scenario.name}</h3>
      <small>{scenario.events.size.with_noun("event", "events")}</small>
    </header>
    <VerdictNote verdict={@verdict}/>
    if @renamed == scenario.name {
      <RenameForm place={place}/>
    } else {
      <div class="actions">
        <RowButton verb="Show" name={scenario.name} on.click={show(scenario)}/>
        <RowButton verb="Accept" name={scenario.name} on.click={accept_and_show_answer()}/>
        <RowButton
          verb="Rename"
          name={scenario.name}
          on.click={(@renamed, @new_name) = (scenario.name, scenario.name)}
        />
        <RowButton
          verb="Remove"
          name={scenario.name}
          on.click={edits.change(work => work.scenarios.remove(place))}
        />
      </div>
    }
    if @has_answer {
      <div id={answer_id(place)}>
        <Alert problem={@problem}/>
        if @problem is none {
          <p class="muted" role="status">"Accept can't silence a watch."</p>
        }
      </div>
    }
  </li>
}

view RowButton(verb: Str, name: Str, ...button) {
  <button type="button" class="small" aria-label="{verb} {name}" ...>{verb}</button>
}

view RenameForm(place: Size) {
  var problem: Text? = none

  fn rename() {
    edits.change(work => work.scenarios.rename(place, @new_name)) catch refusal {
      @problem = refusal_text(refusal, [])
      Window.scroll_into_view(rename_alert_id)
      return
    }

    @renamed = none
  }

  <form on.submit={rename()} on.keydown.escape={@renamed = none}>
    <input
      aria-label="New name"
      autocomplete="off"
      autofocus
      value={edit @new_name}
      on.input={@problem = none}
    />
    <button>"Rename"</button>
    <button type="button" class="ghost" on.click={@renamed = none}>"Cancel"</button>
  </form>
  <Alert id={rename_alert_id} problem={@problem}/>
}

fn icon_for(verdict: Verdict?) -> icons.Drawing {
  match verdict {
    none => icons.circle_dashed
    :passes => icons.circle_check
    :fails_at(_) => icons.circle_x
  }
}

view VerdictNote(verdict: Verdict?) {
  match verdict {
    none => <p class="muted">"Checking…"</p>
    :passes => <p class="result">"Passes"</p>
    :fails_at(failure) => {
      <p class="result">{place_text(failure)}</p>
      for at, reason in reason_texts(failure) key at { <p class="reason">{reason}</p> }
    }
  }
}
