import icons { Icon }
import extra/panes { Pane, Panes }
import widgets/dialog
import widgets/shortcuts
import widgets/toasts
import widgets/tooltips
import ./commands
import ./bench
import ./player
import ./edits
import ./undo_keys
import ./views/diagram { Diagram }
import ./views/experiments { ExperimentMenu, Story }
import ./views/files { FileButtons }
import ./views/help { Help }
import ./views/icon_button { IconButton }
import ./views/queue { Events }
import ./views/side { Side }
import ./views/transport { Transport }
import ./views/washer { Washer }
import ./views/watch_list { Alarm }

// The chart's text needs more width than the trace does.
live layout = [
  Pane { label: "Machine", least: 600 },
  Pane { label: "Side panel", size: if side.is_editing { 480 } else { 370 }, least: 280 },
]

// A narrow window has no room for two panes, so its parts are stacked.
const narrow_window = "(max-width: 999px)"
var is_narrow = Window.matches_media(narrow_window)

task follow_window {
  loop {
    await Window.wait_for(["resize"])
    @is_narrow = Window.matches_media(narrow_window)
  }
}

view Page() {
  var listener = shortcuts.Listener()
  var shows_help = false

  <div
    class="page"
    class.stacked={@is_narrow}
    on.keydown={if @listener.press(event, commands.all) is some(order) { commands.obey(order) }}
    on.beforeinput={undo_keys.confine_browser_undo(event.handle)}
  >
    <header>
      <h1><Icon name={icons.washing_machine}/>"Stepping a Washer’s Statechart"</h1>
      <ExperimentMenu/>
      <FileButtons/>
      <IconButton
        label="Undo"
        icon={icons.undo_2}
        disabled={not edits.can_undo}
        on.click={edits.retrace(:undo)}
      />
      <IconButton
        label="Redo"
        icon={icons.redo_2}
        disabled={not edits.can_redo}
        on.click={edits.retrace(:redo)}
      />
      <IconButton label="Help" icon={icons.circle_question_mark} on.click={@shows_help = true}/>
    </header>
    <Workspace/>
    if @shows_help { <Help on.close={@shows_help = false}/> }
    <dialog.ConfirmDialog/>
    <toasts.ToastList/>
    <tooltips.Tooltips/>
  </div>
}

view Workspace() {
  <main>
    if @is_narrow {
      <Story/>
      <Stage/>
      <Side has_story={false}/>
    } else {
      <Panes panes={@layout}>
        view pane(index) {
          if index == 0 { <Stage/> } else { <Side has_story/> }
        }
      </Panes>
    }
  </main>
}

view Stage() {
  <div class="stage">
    <Transport/>
    <div class="picture"><Diagram/><Alarm/></div>
    <div class="deck"><Washer/><Events/></div>
  </div>
}
