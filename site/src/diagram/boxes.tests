import ../language/parser { parse_chart }
import ../machine/random_charts { random_chart_text }

test "states are stacked until one starts a new column" {
  [whole, a, b, c] = lay_out(parse_chart("state A  state B  column state C")).map(box => box.frame)
    else panic("there are four")
  expect [a, b, c].map(frame => (frame.x, frame.y)) == [(20, 20), (20, 80), (140, 20)]
  expect whole == Rect { width: 250, height: 130 }
}

test "a box lies within its parent's, below the heading, and clear of every unrelated box" (
  seed: u64,
) {
  chart = parse_chart(random_chart_text(seed))
  boxes = lay_out(chart)
  for id in 1..boxes.size {
    (frame, parent) = (boxes[id].frame, boxes[chart.states[id].parent])
    expect parent.frame.x < frame.x and frame.right() < parent.frame.right()
    expect parent.heading.bottom() <= frame.y and frame.bottom() < parent.frame.bottom()
    for earlier in 1..id {
      expect boxes[earlier].frame.overlaps(frame) == chart.encloses(earlier, id)
    }
  }
}

test "the room for labels doesn't widen a deep chart at every level" {
  event = "a_rather_long_event_name_of_many_letters"
  opened = List.filled_by(59, at => "state S{at} \{ on {event} -> S{at + 1}").join(" ")
  chart = parse_chart("button {event} {opened} state S59 {"}".repeat(59)}")
  expect lay_out(chart)[root].frame.width < 3000
}
