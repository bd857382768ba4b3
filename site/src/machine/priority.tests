import ../language/parser { parse_chart }

// The transitions are listed in the order Inner, Inner, Left, Right, Both.
const two_regions = """
  button go, other
  var n = 0
  parallel Both \{
    on go
    state Left \{
      on go [n > 0]
      state Inner \{ on go [n > 2]  on go [n > 1] }
    }
    state Right \{ on go [n == 3] }
  }
  """

fn rulings_for(event: Str, n: Number) -> List<Ruling> {
  weigh(parse_chart(two_regions), Offer { event, active: List.filled(5, true), values: [n] })
}

test "the innermost enabled transition wins, in each region" {
  expect rulings_for("go", 3) == [:chosen, :outranked(0), :outranked(0), :chosen, :outranked(0)]
}

test "a failed guard passes the event to the next transition, and then outward" {
  expect rulings_for("go", 2)
    == [:guard_failed, :chosen, :outranked(1), :guard_failed, :outranked(1)]
  expect rulings_for("go", 1).find(:chosen) == 2
  expect rulings_for("go", 0).find(:chosen) == 4
}

test "another event concerns none of them" {
  expect rulings_for("other", 3).all(ruling => ruling == :unconcerned)
}
