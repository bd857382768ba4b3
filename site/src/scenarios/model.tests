// Compares verdicts with those worked out from the plain interpreter's logs, on random charts that
// are kept and then edited.
import random
import ../fixtures { chart_of }
import ../machine/engine { run_all }
import ../machine/model { Model, logs_of }
import ../machine/random_charts { Node, chart_text, event_count, random_nodes }
import ../replay/watches { Watch }
import ./expectations { Expectation }
import ./verdicts { counted, judge }

// The step and the turn of the earliest failure, and what's wrong there. The watch is
// `in S{watched} and v0 == 2`.
fn model_verdict(kept: [Node], edited: [Node], events: [Int], watched: Int, at_rest: Bool) -> Text {
  rests = logs_of(kept, events).map(log => log[log.size - 1])
  first_watched = Model(copy edited).started_at
  var at = 0
  for turn, log in logs_of(edited, events) {
    for entry in log {
      is_seen = if at_rest { entry.text == "finish" } else { at >= first_watched }
      if is_seen and entry.active.has(watched) and entry.values[0] == 2 {
        return "{at} {turn} trips"
      }

      if entry.text == "give up" { return "{at} {turn} given up" }
      if entry.text == "finish" {
        states = List
          .filled_by(kept.size, id => id)
          .count(id => rests[turn].active.has(id) != entry.active.has(id))
        values = [0, 1].count(id => rests[turn].values[id] != entry.values[id])
        if states + values > 0 { return "{at} {turn} differs in {states + values}" }
      }

      at += 1
    }
  }

  "passes"
}

// A state comes or goes, or one of them changes.
fn edit_at_random(edit nodes: List<Node>, edit rng: random.Rng) {
  (id, last) = (1 + rng.below(nodes.size - 1), nodes.size - 1)
  match rng.below(5) {
    0 => nodes[id].edges.clear()
    1 => nodes[id].is_parallel = not nodes[id].is_parallel
    2 => nodes[id].exit.push(:raise(rng.below(event_count)))
    3 => {
      nodes[id].children.insert(0, last + 1)
      nodes.push(Node { parent: id })
    }
    else => {
      parent = nodes[last].parent
      nodes[parent].children.retain(child => child != last)
      nodes.truncate(last)
      for edit node in nodes {
        node.edges.retain(
          edge => edge.target != last
            and edge.guard != :inside(last)
            and edge.guard != :outside(last)
        )
      }
    }
  }
}

// Checks one edit against the model, and returns the verdict.
fn compared_verdict(seed: u64, at_rest: Bool) -> Text {
  var rng = random.new(~seed)
  kept = random_nodes(seed)
  var edited = copy kept
  edit_at_random(edit edited, edit rng)
  events = List.filled_by(rng.below(12), _ => Int(rng.below(event_count)))
  watched = 1 + rng.below(kept.size - 1)

  queue = events.map(event => "e{event}")
  expected = Expectation.of_run(run_all(chart_of(chart_text(kept)), queue)) catch _ {
    expect logs_of(kept, events).any(log => log[log.size - 1].text == "give up")
    return "can't be kept"
  }

  chart = chart_of(chart_text(edited))
  watches = counted([Watch { text: "in S{watched} and v0 == 2", is_only_at_rest: at_rest }], chart)
  verdict = match judge(queue, expected, chart, watches) {
    :passes => "passes"
    :fails_at(failure) => "{failure.step} {failure.turn} " + match failure.reason {
      :trips(_) => "trips"
      :refused => "refused"
      :given_up => "given up"
      :differs(differences) => "differs in {differences.size}"
    }
  }

  expect verdict == model_verdict(kept, edited, events, watched, at_rest)
  verdict
}

test "a scenario fails just where the model says, after a random edit" (seed: u64) {
  for at_rest in [false, true] { _ = compared_verdict(seed, at_rest) }
}

test "the random edits come to every verdict but a refusal" {
  at_rest = each(false, true)
  verdicts = List.filled_by(300, seed => compared_verdict(u64(seed), at_rest))
  for kind in ["passes", "trips", "given up", "differs in 1", "differs in 3", "can't be kept"] {
    expect verdicts.any(verdict => verdict.ends_with(kind))
  }
}
