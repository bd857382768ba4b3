// What a search found out about a watch.
import ../edits
import ../machine/traces { max_steps_per_event }
import ../player
import ../replay/search { Finding }
import ../work { queue_of }

pub view FindingNote(watch: Str, finding: Finding, ...p) {
  action play(events: List<Text>) {
    skip if running

    is_loaded = await edits.start_over(work => {
      work.queue = queue_of(events)
      work.switch_watch(watch, true)
    })

    if is_loaded { player.play_or_stop() }
  }

  <p class="finding" class.safe={finding is :unreachable(_)} role="status" ...>
    {explain(finding)}
    if finding is :reachable(events) | :endless(events) and not events.is_empty() {
      " " <button class="link" on.click={play(events)}>"Play that queue"</button>
    }
  </p>
}

fn explain(finding: Finding) -> Text {
  match finding {
    :reachable([]) => "It trips as the power comes on, before any event."
    :reachable(events) => "The shortest way is {events.join(" → ")}."
    :unreachable(count) => "No order of events can trip it. Every button and sensor was tried in the {count.with_noun("situation", "situations")} that the chart can reach."
    :endless([]) => "There's nothing to search, since signals are still waiting {max_steps_per_event.with_commas()} steps after the power comes on."
    :endless(events) => "The search stopped at {events.join(" → ")}, whose signals keep coming."
    :undecided(length) => "No queue of up to {length.with_noun("event", "events")} trips it. Longer ones weren't all tried."
  }
}
