// Every change to the work goes through here, so that the replay keeps its place.
import ./bench
import ./player
import ./work { Work }

pub fn change(make_change: fn(edit Work)) {
  var changed = copy bench.current
  make_change(edit changed)
  adopt(changed)
}

fn adopt(changed: Work) {
  (before, at) = (copy bench.run, player.at)
  bench.replace_work(changed)
  player.carry_over(before, at)
}

// A replay that had caught up goes straight on with the new event, as a real machine would.
pub fn press(event: Str) {
  had_caught_up = player.at == player.last
  change(work => work.enqueue(event))
  if had_caught_up and player.at < player.last { player.play_or_stop() }
}

pub fn rewrite(text: Str) { change(work => work.rewrite(text)) }

pub fn start_over_with(fresh: Work) {
  change(work => work = fresh)
  player.go_to_start()
}
