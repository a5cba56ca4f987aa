// The dialog in which a planner posts a spreadsheet of trips.
import browser
import time { YearMonth }
import uploads
import widgets/dialog
import widgets/toasts
import ../../share/trip { sheet_columns }
import ../../src/trip_import

pub view ImportDialog(month: YearMonth, on.close) {
  live template =
    "{sheet_columns.join(",")}\nD101,{month}-01 06:00,{month}-03 18:30,14:30,ORD BOS\n"
  var problem: Text? = none

  action send(files: List<File>) {
    queue if running

    @problem = none
    if files.size > 1 {
      @problem = "Import one file at a time. No trips were added."
      return
    }

    file = files.first() else return
    sheet = await Files.read_text(file) else {
      @problem = "That file can't be read. Save the spreadsheet as CSV in UTF-8."
      return
    }

    count = await Server.trip_import.add_all(month, sheet) catch refusal {
      @problem = refusal.message
      return
    }

    toasts.show("Added {count.with_noun("trip", "trips")}.", kind: :success)
    await on.close()
  }

  <dialog.Dialog aria-label="Import trips" on.close={on.close()}>
    <div class="stack">
      <h2>"Import trips"</h2>
      <p>
        "Save your spreadsheet as CSV, with a line for each trip, and times that are local to base."
      </p>
      <pre><small>{@template}</small></pre>
      <uploads.DropZone class="empty" on.files={send(value)}>
        <p>"Drop the file here"</p>
        <uploads.FileButton
          class="primary"
          accept=".csv,.tsv,.txt"
          multiple={false}
          on.files={send(value)}
        >
          "Choose a file"
        </uploads.FileButton>
      </uploads.DropZone>
      if @problem is some(problem) { <p class="alert danger" role="alert">{problem}</p> }
      <div class="row">
        <button class="link" on.click={Files.download(File([@template], "trips-{month}.csv"))}>
          "Download a template"
        </button>
        <button class="end" on.click={on.close()}>"Cancel"</button>
      </div>
    </div>
  </dialog.Dialog>
}
