// Every change to the work goes through here, so that it can be undone, and so that the replay
// keeps its place.
import extra/undo { History }
import ./bench
import ./player
import ./work { Work }

// Keys that come closer together than this are undone as one.
const typing_gap = 2s

var history = History<Work>.new(max_steps: 200)
var last_typed: Moment? = none

pub live can_undo = @history.can_undo()
pub live can_redo = @history.can_redo()

// An undo from before another tab's change would erase that change.
task follow_other_tabs {
  restart on bench.outside_changes

  @history.clear()
  @last_typed = none
  player.go_to_start()
}

pub fn change(make_change: fn(edit Work)) {
  var changed = copy bench.current
  @history.change(edit changed, make_change)
  adopt(changed)
}

pub fn undo() {
  var earlier = copy bench.current
  if @history.undo(edit earlier) { adopt(earlier) }
}

pub fn redo() {
  var later = copy bench.current
  if @history.redo(edit later) { adopt(later) }
}

pub fn rewrite(text: Str) {
  is_same_burst = @last_typed is some(moment) and Clock.now() - moment < typing_gap
  if not is_same_burst { @history.record(bench.current) }

  var changed = copy bench.current
  changed.rewrite(text)
  adopt(changed)
  @last_typed = Clock.now()
}

fn adopt(changed: Work) {
  (before, at) = (copy bench.run, player.at)
  bench.replace_work(changed)
  player.carry_over(before, at)
  @last_typed = none
}

// A replay that had caught up goes straight on with the new event, as a real machine would.
pub fn press(event: Str) {
  had_caught_up = player.at == player.last
  change(work => work.enqueue(event))
  if had_caught_up and player.at < player.last { player.play_or_stop() }
}

pub fn start_over_with(fresh: Work) {
  change(work => work = fresh)
  player.go_to_start()
}
