// The washer as someone in the laundry room would see it, and the chart's variables beside it.
import ../bench
import ../player
import ../replay/appliance { Appliance }
import ../replay/narration { reading_text }

pub view Washer() {
  live washer = Appliance(bench.chart, player.step.after)

  <section class="washer" aria-label="The washer">
    <svg
      viewBox="0 0 170 180"
      role="img"
      aria-label={@washer.description()}
      data-motion={@washer.motion.name}
      class.open={@washer.is_open}
      class.locked={@washer.is_locked}
      class.filling={@washer.is_filling}
      class.heating={@washer.is_heating}
      class.pumping={@washer.is_pumping}
      class.flooding={@washer.is_flooding()}
    >
      <Cabinet display={@washer.display}/>
      <g transform="translate(85 98)">
        <Drum water_percent={@washer.water_percent}/>
        <Door/>
      </g>
    </svg>
    <Variables/>
  </section>
}

view Cabinet(display: Str) {
  <ellipse class="shadow" cx="85" cy="169" rx="72" ry="5"/>
  <ellipse class="puddle" cx="85" cy="170" rx="84" ry="9"/>
  <path
    class="hose"
    d="M 163 4 V 18 Q 163 28 153 28 H 145 M 145 146 H 153 Q 163 146 163 156 V 168"
  />
  <path class="stream inlet" d="M 163 4 V 18 Q 163 28 153 28 H 145"/>
  <path class="stream outlet" d="M 145 146 H 153 Q 163 146 163 156 V 168"/>
  <path class="feet" d="M 36 166 h 12 M 122 166 h 12"/>
  <rect class="cabinet" x="24" y="4" width="122" height="160" rx="10"/>
  <path class="seam" d="M 24 38 H 146 M 24 153 H 146"/>
  <rect class="screen" x="32" y="12" width="68" height="19" rx="4"/>
  <text class="display" x="66" y="25">{display.first_bytes(10)}</text>
  <circle class="cabinet" cx="131" cy="21" r="8"/>
  <path class="seam" d="M 131 21 l 4 -6"/>
  <g class="padlock">
    <path d="M 108 20 v -3 a 3 3 0 0 1 6 0 v 3"/>
    <rect x="106" y="20" width="10" height="8" rx="1.5"/>
  </g>
}

view Drum(water_percent: Int) {
  <clipPath id="porthole"><circle r="40"/></clipPath>
  <circle class="tub" r="42"/>
  <g clip-path="url(#porthole)">
    <g class="drum">
      <circle class="holes" r="35"/>
      <circle class="holes" r="26"/>
      <path
        fill="#f0694f"
        d="M -27 12 l 8 -6 q 5 4 10 0 l 8 6 l -4 6 l -3 -2 v 16 h -13 v -16 l -3 2 Z"
      />
      <path fill="#f8cf4f" d="M 12 6 l 8 3 l -4 12 l 6 5 q 1 7 -6 5 l -9 -7 Z"/>
    </g>
    <path class="stream inlet" d="M -6 -40 V 30 M 6 -43 V 30"/>
    <g class="water" style.translate="0 {44 - water_percent * 55 / 100}px">
      <path d="M -80 0 q 10 -5 20 0 t 20 0 t 20 0 t 20 0 t 20 0 t 20 0 V 60 H -80 Z"/>
    </g>
    <path class="element" d="M -16 33 l 4 3 l 4 -3 l 4 3 l 4 -3 l 4 3 l 4 -3 l 4 3 l 4 -3"/>
  </g>
  <path class="spill" d="M -26 30 Q 0 44 26 30 Q 30 52 34 70 H -34 Q -30 52 -26 30 Z"/>
}

view Door() {
  <g class="door">
    <circle r="44"/>
    <path class="glint" d="M -29 -14 A 32 32 0 0 1 -10 -31"/>
    <rect x="40" y="-10" width="8" height="20" rx="4"/>
  </g>
}

view Variables() {
  <dl>
    for id, variable in bench.chart.variables key variable.name {
      value = player.step.after.values[id]
      is_being_set =
        player.step.happening is :act(action, _) and action.effect is :assign(set, _) and set == id
      <div class.nonzero={value != 0} class.being-set={is_being_set}>
        <dt>{variable.name}</dt>
        <dd>{reading_text(bench.chart, id, value)}</dd>
      </div>
    }
  </dl>
}
