// The watches, and the alarm that shows when one trips.
import icons { Icon }
import ../bench
import ../edits
import ../language/expressions { parse_condition }
import ../player
import ../replay/search { Finding, search }
import ../replay/watches { Report, Watch }
import ../work { max_queue }
import ./alert { Alert }
import ./finding { FindingNote }
import ./icon_button { IconButton }

// The ids of what's scrolled into view.
fn row_id(place: Int) -> HtmlName { "watch-{place}" }
fn finding_id(place: Int) -> HtmlName { "finding-{place}" }

pub view WatchList() {
  <section class="watches" aria-label="Watches">
    <h2>"Watches " <small>"stop the replay when they turn true"</small></h2>
    <ul tabindex="-1">
      for place, report in bench.reports key report.watch.text {
        <WatchRow place={place} report={report}/>
      }
    </ul>
    <NewWatch/>
  </section>
}

// A finding only holds for the last good chart and "Only at rest" as they were for its search.
data SearchTerms { source: Text, is_only_at_rest: Bool }
data LastSearch { terms: SearchTerms, finding: Finding }

view WatchRow(place: Size, report: Report) {
  var last_search: LastSearch? = none
  live terms = SearchTerms {
    source: bench.current.source,
    is_only_at_rest: report.watch.is_only_at_rest,
  }

  live text = report.watch.text

  fn look_for_trip() {
    lookout = report.watch.read_for(bench.chart) catch _ {
      panic("a broken watch can't be searched")
    }

    @last_search = LastSearch { terms: @terms, finding: search(bench.chart, lookout, max_queue) }
    Window.scroll_into_view(finding_id(place))
  }

  <li id={row_id(place)} class.tripped={player.tripped.has(@text)}>
    <input
      type="checkbox"
      aria-label="Stop on {@text}"
      checked={report.watch.is_on}
      on.change={edits.change(work => work.switch_watch(@text, checked))}
    />
    <code>{@text}</code>
    <button
      class="small"
      aria-label="Search for a way to trip {@text}"
      data-tip="Try every order of events"
      disabled={report.mistake is not none}
      on.click={look_for_trip()}
    >
      "Search"
    </button>
    <IconButton
      label="Remove {@text}"
      icon={icons.x}
      on.click={edits.change(work => work.watches.retain(watch => watch.text != @text))}
    />
    <div class="about">
      <div class="trip-summary"><TripSummary report={report}/></div>
      <OnlyAtRest watch={report.watch}/>
    </div>
    if @last_search is some(last) and last.terms == @terms {
      <FindingNote id={finding_id(place)} watch={@text} finding={last.finding}/>
    }
  </li>
}

view OnlyAtRest(watch: Watch) {
  <label data-tip="Look only once an event has finished">
    <input
      type="checkbox"
      aria-label="Only at rest: {watch.text}"
      checked={watch.is_only_at_rest}
      on.change={edits.change(work => work.set_only_at_rest(watch.text, checked))}
    />
    "Only at rest"
  </label>
}

view TripSummary(report: Report) {
  if report.mistake is some(message) {
    <span class="danger">"Not watching. {message}"</span>
  } else if report.trips.first() is some(first) {
    <button class="link" on.click={player.go_to(first)}>"Turns true at step {first}"</button>
    if report.trips.size > 1 {
      ", and {(report.trips.size - 1).with_noun("more time", "more times")}"
    }
  } else if report.watch.is_only_at_rest {
    "Never true at rest in this run"
  } else {
    "Never true in this run"
  }
}

// This isn't in the view, which starts afresh when the window's width changes the layout.
var typed = ""

view NewWatch() {
  var problem: Text? = none

  fn add() {
    guard = parse_condition(@typed, bench.chart) catch mistake {
      @problem = mistake.message
      return
    }

    if bench.current.has_watch(guard.text) {
      @problem = "That's already in the list."
    } else {
      edits.change(work => work.watches.push(Watch { text: guard.text }))
      (@typed, @problem) = ("", none)
      Window.scroll_into_view(row_id(bench.watches.size - 1))
    }
  }

  <form on.submit={add()}>
    <input
      aria-label="New watch"
      placeholder="in Open and speed > 0"
      autocomplete="off"
      autocapitalize="off"
      spellcheck="false"
      value={edit @typed}
      on.input={@problem = none}
    />
    <button disabled={@typed.is_blank()}>"Add watch"</button>
  </form>
  <Alert problem={@problem}/>
}

pub view Alarm() {
  if player.tripped.is_empty() { return }

  <div class="alarm" role="alert">
    <Icon name={icons.siren}/>
    <p>"Watch tripped: " <strong>{player.tripped.join("; ")}</strong></p>
    if bench.current.queue.get(player.step.turn - 1) is some(queued) {
      <button class="small" on.click={player.rewind_event()}>
        "Rewind to before {queued.event}"
      </button>
    }
  </div>
}
