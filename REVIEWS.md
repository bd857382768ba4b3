# Reviews

## 2027-01-08, at dd27162

I found three bugs, all in getting replaced work back or asking before it goes. I found none in the engine, the watches, Search or the scenarios' verdicts.

**What I tried,** on the built page in Chromium:

- 400 random charts, with parallel states, history, guards and signals, against an interpreter that I wrote for this review. The number of steps, the states and values at every rest, each watch's first trip and number of trips (box ticked or not) and Search's findings all agreed. Its count of situations agreed once mine also told a parallel state that has been entered from one that never has.
- Odd text in charts and scenario names, and files that are cut short, doubled, reformatted or opened twice.
- Two tabs, full storage, reloads, undo, keys under a dialog, dragging the queue and a phone's width.
- Charts of 60 states and 120 transitions in several shapes, a run of 58,982 steps, and searches with no end.

### Bugs, worst first

**1. Replaced work is lost after 200 more edits, though the page promises that Undo will bring it back.**

- Input: write a chart of your own, such as `button a state Mine { on a -> Other } state Other`. Choose the experiment "A whole wash", and press Replace. Four times over, press Clear and then queue `timer` 49 times. Then press Undo until it's disabled.
- Right answer: your chart comes back. The question said "Undo will bring yours back, until you leave the page or change it in another tab", and README.md says the same of every edit. Neither gives a limit. Each press of a button or a sensor is an edit, so a session of trying out queues can reach 200.
- What it did: Undo stopped after 200 presses, at "A whole wash". The chart was gone from the page and from the browser's storage, with no warning.

**2. A file can replace your last good chart without asking.**

- Input: in the editor, write `state First`, wait for the diagram, empty the editor, and press "Save to a file". Write `state Second`, wait, and empty the editor again. Second is still running. Open the file.
- Right answer: it asks first, as README.md says it does "if anything of your own would be lost". The last good chart is part of the work, and a file carries it.
- What it did: First replaced Second with no question, and after a reload Second was gone. Undo is the only way back. This is rare, since the editor and the file must have the very same mistaken text.

**3. A question that's left open replaces more than it names.**

- Input: in a new browser, save a file, add the watch `pump`, and open the file. Leave "Replace your watches?" open. In a second tab, write a chart of your own, clear the queue and keep it as a scenario. Go back to the first tab and press Replace.
- Right answer: it asks about the chart and the scenario before they go, by the same sentence of README.md.
- What it did: the question still named only the watches, and Replace dropped the chart and the scenario too. Undo in the first tab brought them back.

### For the owner to decide

README.md names each of these gaps. I tried them, and they could hurt a user.

- **A hazard can pass once its watch is broken.** In the first experiment, keep the queue, which fails. Change each `locked =` in the chart to `latched =`, and Accept. The tab's title says "0 failing", though the door still unlocks on a full drum. The watch's row and a line inside the tab do say that it isn't counted. Should the title say so too?
- **Search calls a watch safe that's true early in the power-on.** With `button a var n = 0 state A { entry / n = 1, n = 0 }`, the watch `n == 1` gets "Never true in this run" and "No order of events can trip it", though the chart sets n to 1. Help explains this, but the finding doesn't. Should those steps be watched?
- **Play gives no alarm for a trip in the power-on.** With `button a signal s state A { entry / raise s on s -> B } state B { on a -> C } state C` and the queue `a`, `not in A` trips at step 5. The replay starts at step 7 and plays to the end with no alarm, with the condition true throughout. Should the alarm show at the start?
- **Search doesn't say when its answer rests on a number's limit.** With `button a var n = 999999 state A { on a / n = n + 1, n = n - 1 }`, it says that nothing can trip `n > 999999`. Only a replay mentions the limit.
- **A changed digit in a file isn't noticed.** A file with `speed = 1200` changed to `1300` was taken for whole.
- **A chart at the limits can hold the page for more than "a few seconds".** With 60 states, each inside the last, and 120 transitions with long labels, it took 10 to 20 seconds, and as long again on a reload. I don't count that as a bug, since no washer nests so deeply. Nested 10 deep, it took under 2 seconds.

## 2027-01-08, a second look, at bdbc75d

I looked where the review above didn't, and found one small bug, in the editor's undo keys. No code has changed since that review, and I didn't try its three bugs again.

**What I tried,** on the released page in Chromium. All of it was sound, but for what's listed below.

- The diagrams of 450 random charts. Boxes nest and don't overlap, each arrow joins its own two states, and no label is cut off. In 150 charts, the bookmarks were on just the states that history then brought back.
- About 6,000 random clicks, double clicks, keys and edits. Nothing panicked, and at 180 points the page agreed with a freshly opened tab.
- Work saved by three earlier versions of the page, and a file saved by the last of them.
- Coming back by the Back button or to a frozen tab after another tab's change, and storage that's blocked or damaged.
- Undoing an event while it's dragged, removing a scenario while another is renamed, and a change of layout under a question.
- The keys with the focus on each kind of control, and undo, redo and paste in the editor.
- Odd numbers and names such as `__proto__`, files of 700 MB, and a file with a byte order mark and Windows line ends.
- Typing with 30 full scenarios of a 58-state chart, Search over 19 parallel parts or 100 variables, and the trace's scrolling with wrapped rows.

### The bug

**After the Undo button or opening a file, the editor's undo and redo keys can garble the chart.**

- Input: in a new browser, open Edit chart, press Ctrl+End and type `state Off`. Press the Undo button. Click in the editor, press Ctrl+End and type `state Idle2`. Press Ctrl+Z five times, and then Ctrl+Shift+Z five times.
- Right answer: the chart ends with `state Idle2` again. Help gives those keys as "Undo an edit" and "Redo it", and redoing all that was undone should give back what was there.
- What it did: the chart ended with `state Offstate Off`, which nobody typed, and which is a mistake. `state Idle2` never came back.
- The same with a file: type `state Off` at the end, and open a file while the editor is showing. Click in the editor, press Ctrl+Z twice, and then Ctrl+Shift+Z twice. The file's chart gets `state Offstate Off` added to it, which is saved and outlasts a reload. The Undo button takes it out again.
- I only saw this for typing at the very end of the text.

### For the owner to decide

- **A file can switch a watch off without asking.** In the first experiment, keep the queue. Switch off `water > 0 and not locked`, save a file, and switch it on again. Open the file: nothing asks, and "1 failing" becomes "0 failing". A line inside the tab does say that a watch isn't counted. A file asks before it changes "Only at rest" on a watch of your own. Should it ask about this box too?
- **A countdown that would end is said to have signals that "keep coming".** With `button a signal s var n = 0 state A { on a / n = 300, raise s on s [n > 0] / n = n - 1, raise s }`, the queue `a` is given up with n at 100, and Search stops there. README.md gives the limit of 1,000 steps, but neither the trace's sentence nor that finding does, so a designer may hunt for a loop that isn't there.
- **Saved work that can't be read gives way to the first experiment, with no notice.** I cut the stored text short by hand, and found no way to make the page do that. After the next edit, the old text is kept in the browser's storage as `work.unread`, but the page doesn't say so.
- **In a text field, Ctrl+Z is the browser's undo, and not the one that Help lists.** Edit the chart, add a watch, and press Ctrl+Z twice without leaving the field: the watch stays, and the chart's edit is undone. After a visit to the Trace tab, Ctrl+Z in the editor does nothing. And pasting a chart over the whole text, then Ctrl+Z and Ctrl+Shift+Z, empties the editor, as it does a plain text area in this Chromium. Should the keys do what the Undo and Redo buttons do?
