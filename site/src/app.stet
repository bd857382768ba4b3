import ./language/parser { parse_chart }
import ./machine/engine { power_on }
import ./samples
import ./views/diagram { Diagram }

live chart = Frozen.of(parse_chart(samples.first_draft) catch _ { panic("the sample is tested") })

view Page() {
  <main style.height="100dvh"><Diagram chart={@chart} step={power_on(@chart).last()}/></main>
}
