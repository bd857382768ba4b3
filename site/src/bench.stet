// What the designer is working on, and the run that comes of it.
import storage
import ./language/parser { parse_chart }
import ./machine/engine { run_all }
import ./replay/watches { report_on }
import ./samples
import ./work { Work, read_saved }

// How many times another tab has changed the work.
pub var outside_changes = 0

live saved = storage.slot(
  "work",
  samples.experiments[0].work(),
  from_text: read_saved,
  on.outside_change: @outside_changes += 1,
)

pub live current = @saved.value

// These keep a change to one part of the work from redoing what depends only on another.
live source = @current.source
live events = @current.events()
pub live watches = @current.watches
pub live scenarios = @current.scenarios

// What's wrong with the editor's text, if anything. The last good chart runs meanwhile.
pub live mistake = @current.mistake()

pub live chart = Frozen.of(parse_chart(@source) catch _ { panic("a source has no mistake") })
pub live run = Frozen.of(run_all(@chart, @events))
pub live reports = @watches.map(watch => report_on(watch, @run))

// The steps at which a replay has to stop.
pub live stops = @reports.filter(report => report.watch.is_on).flat_map(report => report.trips)

// Views go through edits.stet, which also keeps the replay's place.
pub fn replace_work(work: Work) { @saved.set(work) }
