// What the designer is working on, and the run that comes of it.
import ./language/parser { parse_chart }
import ./machine/engine { run_all }
import ./samples

pub var queue: List<Text> = ["door_closed", "start", "drum_full", "timer", "pause", "door_opened"]

pub live chart =
  Frozen.of(parse_chart(samples.first_draft) catch _ { panic("the sample is tested") })

pub live run = Frozen.of(run_all(@chart, @queue))
