// The buttons that save the work to a file, and open one.
import browser
import icons { Icon }
import uploads
import widgets/toasts
import ../bench
import ../edits
import ../work_file { problem_text, read_file, write_file }

action open(file: File) {
  queue if running

  // A file that isn't text is of another kind, just as an empty one is.
  text = await Files.read_text(file) else ""
  opened = read_file(text) catch problem {
    message = "“{Files.name(file)}” wasn't opened. {problem_text(problem)}"
    toasts.show(message, kind: :error, duration: 15s)
    return
  }

  _ = await edits.start_over(work => work = copy opened)
}

fn save() {
  Files.download(File([write_file(bench.current)], "statechart.json"))
}

pub view FileButtons() {
  <div class="files">
    <button type="button" class="ghost" on.click={save()}>
      <Icon name={icons.download}/><span>"Save to a file"</span>
    </button>
    <uploads.FileButton class="ghost" multiple={false} on.files={for file in value { open(file) }}>
      <Icon name={icons.folder_open}/><span>"Open a file"</span>
    </uploads.FileButton>
  </div>
}
