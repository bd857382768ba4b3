# Reviews

## 2027-01-08, at dd27162

I found three bugs, all in getting replaced work back or asking before it goes. I found none in the engine, the watches, Search or the scenarios' verdicts.

**What I tried,** on the built page in Chromium:

- 400 random charts, with parallel states, history, guards and signals, against an interpreter that I wrote for this review. The number of steps, the states and values at every rest, each watch's first trip and number of trips (box ticked or not) and Search's findings all agreed. Its count of situations agreed once mine also told a parallel state that has been entered from one that never has.
- Odd text in charts and scenario names, and files that are cut short, doubled, reformatted or opened twice.
- Two tabs, full storage, reloads, undo, keys under a dialog, dragging the queue and a phone's width.
- Charts of 60 states and 120 transitions in several shapes, a run of 58,982 steps, and searches with no end.

### Bugs, worst first

**1. Replaced work is lost after 200 more edits, though the page promises that Undo will bring it back.**

- Input: write a chart of your own, such as `button a state Mine { on a -> Other } state Other`. Choose the experiment "A whole wash", and press Replace. Four times over, press Clear and then queue `timer` 49 times. Then press Undo until it's disabled.
- Right answer: your chart comes back. The question said "Undo will bring yours back, until you leave the page or change it in another tab", and README.md says the same of every edit. Neither gives a limit. Each press of a button or a sensor is an edit, so a session of trying out queues can reach 200.
- What it did: Undo stopped after 200 presses, at "A whole wash". The chart was gone from the page and from the browser's storage, with no warning.

**2. A file can replace your last good chart without asking.**

- Input: in the editor, write `state First`, wait for the diagram, empty the editor, and press "Save to a file". Write `state Second`, wait, and empty the editor again. Second is still running. Open the file.
- Right answer: it asks first, as README.md says it does "if anything of your own would be lost". The last good chart is part of the work, and a file carries it.
- What it did: First replaced Second with no question, and after a reload Second was gone. Undo is the only way back. This is rare, since the editor and the file must have the very same mistaken text.

**3. A question that's left open replaces more than it names.**

- Input: in a new browser, save a file, add the watch `pump`, and open the file. Leave "Replace your watches?" open. In a second tab, write a chart of your own, clear the queue and keep it as a scenario. Go back to the first tab and press Replace.
- Right answer: it asks about the chart and the scenario before they go, by the same sentence of README.md.
- What it did: the question still named only the watches, and Replace dropped the chart and the scenario too. Undo in the first tab brought them back.

### For the owner to decide

README.md names each of these gaps. I tried them, and they could hurt a user.

- **A hazard can pass once its watch is broken.** In the first experiment, keep the queue, which fails. Change each `locked =` in the chart to `latched =`, and Accept. The tab's title says "0 failing", though the door still unlocks on a full drum. The watch's row and a line inside the tab do say that it isn't counted. Should the title say so too?
- **Search calls a watch safe that's true early in the power-on.** With `button a var n = 0 state A { entry / n = 1, n = 0 }`, the watch `n == 1` gets "Never true in this run" and "No order of events can trip it", though the chart sets n to 1. Help explains this, but the finding doesn't. Should those steps be watched?
- **Play gives no alarm for a trip in the power-on.** With `button a signal s state A { entry / raise s on s -> B } state B { on a -> C } state C` and the queue `a`, `not in A` trips at step 5. The replay starts at step 7 and plays to the end with no alarm, with the condition true throughout. Should the alarm show at the start?
- **Search doesn't say when its answer rests on a number's limit.** With `button a var n = 999999 state A { on a / n = n + 1, n = n - 1 }`, it says that nothing can trip `n > 999999`. Only a replay mentions the limit.
- **A changed digit in a file isn't noticed.** A file with `speed = 1200` changed to `1300` was taken for whole.
- **A chart at the limits can hold the page for more than "a few seconds".** With 60 states, each inside the last, and 120 transitions with long labels, it took 10 to 20 seconds, and as long again on a reload. I don't count that as a bug, since no washer nests so deeply. Nested 10 deep, it took under 2 seconds.
