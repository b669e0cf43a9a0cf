// Lets someone try formulas on searches of their own.
import browser
import uploads

import ../rules/dataset { max_results }
import ../state/pad

// The file is saved along with the formula, at each keystroke.
const max_file_bytes = 250_000

pub view OwnData() {
  var complaint = ""

  action open_file(file: File) {
    restart if running

    @complaint = ""
    if Files.size(file) > max_file_bytes {
      @complaint = "It's over {max_file_bytes / 1000} kB."
    } else if await Files.read_text(file) is some(text) {
      pad.use_own_data(text) catch e { @complaint = e.message }
    } else {
      @complaint = "It isn't UTF-8 text."
    }
  }

  fn return_to_sample() {
    @complaint = ""
    pad.use_sample_data()
  }

  <div class="stack">
    <p class="muted">
      "To rank your own searches, open a CSV file of up to {max_results} results. Its columns are "
      "search, title, grade (0 to 3), and then one for each feature. Leave a cell blank where a "
      "feature is missing. Features are rounded to four places, and ties keep the order of the "
      "rows. The file stays in this browser."
    </p>
    <div class="row">
      <uploads.FileButton
        class="small"
        accept=".csv"
        multiple={false}
        on.files={for file in value { open_file(file) }}
      >
        "Open a CSV file"
      </uploads.FileButton>
      <button class="small" on.click={Files.download(File([dataset.sample_csv], "sample.csv"))}>
        "Download the sample"
      </button>
      if pad.has_own_data {
        <button class="small" on.click={return_to_sample()}>"Back to the sample"</button>
      }
    </div>
    if not @complaint.is_empty() {
      <p class="loss" role="alert">"That file wasn't opened. {@complaint}"</p>
    }
  </div>
}
