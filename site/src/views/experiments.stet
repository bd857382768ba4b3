// The ready-made experiments: a menu of them, and the story of the one that's open.
import icons { Icon }
import widgets/menus
import ../bench
import ../edits
import ../samples { Experiment, experiments }
import ./side

live position = samples.position_of(bench.current)

action open(experiment: Experiment) {
  skip if running

  if await edits.start_over(work => experiment.load_into(edit work)) { side.show_trace() }
}

pub view ExperimentMenu() {
  <menus.Menu>
    view label() { <Icon name={icons.flask_conical}/>"Experiments" }
    for index, experiment in experiments {
      <menus.RadioItem checked={@position == index} on.click={open(experiment)}>
        {experiment.title}
      </menus.RadioItem>
    }
  </menus.Menu>
}

pub view Story() {
  index = @position else return

  <section class="story" aria-label="This experiment">
    <header>
      <h3>{experiments[index].title}</h3>
      if experiments.get(index + 1) is some(next) {
        <button class="link" on.click={open(next)}>"Next experiment"</button>
      }
    </header>
    <p>{experiments[index].story}</p>
  </section>
}
