// The panel beside the diagram.
import ./trace_list { TraceList }

pub view Side() {
  <aside><TraceList/></aside>
}
