import icons { Icon }
import widgets/tooltips
import ./bench
import ./player
import ./views/diagram { Diagram }
import ./views/transport { Transport }

view Page() {
  <div class="page">
    <header>
      <h1><Icon name={icons.washing_machine}/>"Stepping a Washer’s Statechart"</h1>
    </header>
    <main class="stage">
      <Transport/>
      <div class="picture"><Diagram chart={bench.chart} step={player.step}/></div>
    </main>
    <tooltips.Tooltips/>
  </div>
}
