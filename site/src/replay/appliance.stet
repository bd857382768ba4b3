// Reads off what the drawing of the washer should show. It goes by the names in the sample chart,
// and a part whose name a chart doesn't have is drawn at rest.
import ../machine/charts { Chart }
import ../machine/snapshots { Snapshot }

pub type Motion = still | tumbling | spinning | racing

pub data Appliance {
  display: Text,
  water_percent: Int,
  motion: Motion,
  is_open: Bool,
  is_locked: Bool,
  is_filling: Bool,
  is_heating: Bool,
  is_pumping: Bool,
}

table motion_at(speed: Int) -> Motion {
  0         => :still
  1..=100   => :tumbling
  101..=600 => :spinning
  else      => :racing
}

pub fn Appliance.new(chart: Chart, now: Snapshot) -> Appliance {
  var readings = Map<Text, Int>(), active = List<Text>(), display = ""
  for id, variable in chart.variables { readings[variable.name] = now.values[id] }
  for id, state in chart.states {
    if not now.active[id] { continue }
    active.push(state.name)
    if is_in_program(chart, id) { display = state.name }
  }

  readings.retain((_, value) => value != 0)
  Appliance {
    display,
    water_percent: (readings.get("water") else 0).clamp(0, 100),
    motion: motion_at((readings.get("speed") else 0).abs()),
    is_open: active.has("Open"),
    is_locked: readings.has("locked"),
    is_filling: readings.has("valve"),
    is_heating: readings.has("heater"),
    is_pumping: readings.has("pump"),
  }
}

fn is_in_program(chart: Chart, id: Size) -> Bool {
  chart.states.find_where(state => state.name == "Program") is some(program)
    and chart.encloses(program, id)
}

pub fn Appliance.is_flooding(self) -> Bool { @is_open and @water_percent > 0 }

pub fn Appliance.description(self) -> Text {
  door = if @is_open { "open" } else if @is_locked { "locked" } else { "shut but unlocked" }
  flood = if @is_flooding() { " Water is pouring onto the floor." } else { "" }
  "The washer's door is {door}. Its drum is {@motion.name}, and {@water_percent}% full.{flood}"
}
