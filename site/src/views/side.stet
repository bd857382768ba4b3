// The panel beside the diagram.
import ./trace_list { TraceList }
import ./watch_list { WatchList }

pub view Side() {
  <aside><TraceList/><WatchList/></aside>
}
