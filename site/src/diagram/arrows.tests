import ../language/parser { parse_chart }
import ../machine/random_charts { random_chart_text }
import ../samples
import ./boxes { lay_out }

fn is_on_edge(frame: Rect, point: Point) -> Bool {
  frame.has(point) and not frame.grown(-1).has(point)
}

fn legs_of(arrow: Arrow) -> List<Rect> {
  List.filled_by(arrow.corners.size - 1, at => Rect.around(arrow.corners[at..at + 2]))
}

test "each arrow runs in straight legs from its source's edge to its target's" {
  chart = parse_chart(random_chart_text(u64(each(0..40))))
  boxes = lay_out(chart)
  arrows = draw_arrows(chart, boxes)
  expect arrows.size == chart.transitions.count(transition => transition.target is not none)
  for arrow in arrows {
    transition = chart.transitions[arrow.transition]
    expect is_on_edge(boxes[transition.source].frame, arrow.corners[0])
    expect transition.target is some(target) and is_on_edge(boxes[target.state].frame, arrow.end())
    expect legs_of(arrow).all(leg => (leg.width == 0) != (leg.height == 0))
  }
}

test "in the washer, no arrow or label lies over a label or a simple state" {
  chart = parse_chart(samples.without_interlock)
  boxes = lay_out(chart)
  arrows = draw_arrows(chart, boxes)
  for arrow in arrows {
    for part in legs_of(arrow) + [arrow.label] {
      expect arrows.all(other => other == arrow or not other.label.overlaps(part))
      for id, box in boxes {
        expect chart.states[id].kind != :leaf or not box.frame.overlaps(part)
      }
    }
  }
}

test "the label of an arrow between a state and one inside it lies across no border" {
  (state, transition) = each(
    ("Program", "on cancel -> Idle"),
    ("Program", "on cancel [in Locked] / rinses = 0 -> Done"),
    ("Door", "on cancel -> Shut"),
    ("Heating", "on cancel -> Washing"),
  )

  opening = "state {state} \{"
  chart = parse_chart(samples.without_interlock.replace(opening, "{opening} {transition}"))
  boxes = lay_out(chart)
  arrow = draw_arrows(chart, boxes).first_where(
    it => chart.states[chart.transitions[it.transition].source].name == state
      and it.lines[0] == "cancel"
  ) else panic("it has an arrow")
  for box in boxes {
    expect not box.frame.overlaps(arrow.label) or lies_within(arrow.label, box.frame)
  }
}

fn lies_within(inner: Rect, outer: Rect) -> Bool {
  outer.has(Point { x: inner.x, y: inner.y })
    and outer.has(Point { x: inner.right(), y: inner.bottom() })
}
