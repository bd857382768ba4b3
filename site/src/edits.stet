// Every change to the work goes through here, so that it can be undone, and so that the replay
// keeps its place.
import extra/undo { History }
import widgets/dialog
import ./bench
import ./losses { Loss, loss_of }
import ./player
import ./work { Work }

// Keys that come closer together than this are undone as one.
const typing_gap = 2s
const lull = 300ms

// No step is ever forgotten. Each costs little, since it shares the parts that it didn't change.
var history = History<Work>.new(max_steps: Size.largest())
var last_typed: Moment? = none

pub live can_undo = @history.can_undo()
pub live can_redo = @history.can_redo()

// The page may have been closed before the last of the typing was applied.
task catch_up_with_draft {
  if bench.current.with_draft_applied() != bench.current { apply(bench.current) }
}

// An undo from before another tab's change would erase that change.
task follow_other_tabs {
  restart on bench.outside_changes

  @history.clear()
  @last_typed = none
  player.go_to_start()
}

// A change that fails leaves the work as it was.
pub fn change<E>(make_change: fn(edit Work) fails E) {
  var changed = copy bench.current
  @history.change(edit changed, make_change)
  adopt(changed)
}

pub type Direction = undo | redo

// Goes one edit back or forward, if there's one to go to.
pub fn retrace(direction: Direction) {
  var work = copy bench.current
  has_moved = match direction {
    :undo => @history.undo(edit work)
    :redo => @history.redo(edit work)
  }

  if has_moved { adopt(work) }
}

// The text is saved at once. A large chart is slow to draw, so that waits for a lull in the typing.
pub action rewrite(text: Text) {
  restart if running

  is_same_burst = @last_typed is some(moment) and Clock.now() - moment < typing_gap
  if not is_same_burst { @history.record(bench.current) }

  bench.replace_work(Work { ..bench.current, draft: text })
  @last_typed = Clock.now()
  await sleep(lull)
  apply(bench.current)
}

fn adopt(changed: Work) {
  @last_typed = none
  apply(changed)
}

fn apply(changed: Work) {
  (before, at) = (copy bench.run, player.at)
  bench.replace_work(changed.with_draft_applied())
  player.carry_over(before, at)
}

// A replay that had caught up goes straight on with the new event, as a real machine would.
pub fn press(event: Str) {
  had_caught_up = player.at == player.last
  change(work => work.enqueue(event))
  if had_caught_up and player.at < player.last { player.play_or_stop() }
}

// Puts something ready-made in place, and goes to its start. Undo doesn't outlast the page, so this
// asks before it drops anything of the designer's own, and returns false if they say no.
pub fn start_over(make_change: fn(edit Work)) -> Bool {
  // Another tab can add to the work while a question is open, so each yes is checked afterward.
  var agreed = Loss {}
  loop {
    var fresh = copy bench.current
    make_change(edit fresh)
    loss = loss_of(bench.current.with_draft_applied(), fresh.with_draft_applied())
    if agreed.covers(loss) { break }
    if not await agrees_to(loss, is_asked_again: agreed != Loss {}) { return false }
    agreed = loss
  }

  change(make_change)
  player.go_to_start()
  true
}

fn agrees_to(loss: Loss, is_asked_again: Bool) -> Bool {
  why = if is_asked_again { "Your work has changed since you were asked. " } else { "" }
  detail = "{why}Undo will bring yours back, until you leave the page or change it in another tab."
  await dialog.confirm("Replace your {loss.parts().join(" and ")}?", detail, accept: "Replace")
}
