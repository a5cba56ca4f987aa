// The dialog in which a planner reads a proposal for the uncovered trips, and accepts or drops it.
import calls
import fields
import text_search
import time { YearMonth }
import extra/data_table
import widgets/combobox { Option }
import widgets/dialog
import widgets/toasts
import ../../share/trip { hours_label }
import ../../src/fill { Proposal, Total }
import ../../src/months { Posting }
import ../../src/seniority

pub view FillButton(month: Posting, has_gaps: Bool) {
  var is_open = false

  <button class="primary" disabled={not has_gaps} on.click={@is_open = true}>
    "Fill the gaps"
  </button>
  if @is_open {
    <FillDialog month={month.id} on.close={@is_open = false}/>
  }
}

view FillDialog(month: YearMonth, on.close) {
  var left_out: List<Option> = []
  live ids = @left_out.map(pilot => pilot.value)
  live proposal = Server.fill.propose(month, @ids)

  <dialog.Dialog class="fill" aria-label="Fill the gaps" on.close={on.close()}>
    <div class="stack">
      <h2>"Fill the gaps"</h2>
      <p class="muted">
        "Each trip goes to the pilot with room who has the least flying. Nothing is saved until you accept."
      </p>
      <LeaveOut chosen={edit @left_out}/>

      // The key keeps the planner's own choice from being taken for someone else's change.
      if @proposal is some(proposal) {
        <Review
          key={@ids.join(" ")}
          month={month}
          left_out={@ids}
          proposal={proposal}
          on.close={on.close()}
        />
      } else {
        <p class="muted">"Working out a proposal…"</p>
      }
    </div>
  </dialog.Dialog>
}

view LeaveOut(edit chosen: List<Option>) {
  var typed = ""
  live pilots = Server.seniority.list()
  live options = @pilots.map(all => {
    found = all.filter(pilot => text_search.contains(pilot.name, @typed))
    found.map(pilot => Option { value: pilot.id, label: pilot.name })
  })

  <div>
    <label for="left-out">"Leave out"</label>
    <combobox.MultiSelect
      id="left-out"
      placeholder="Pilots who are on leave"
      chosen={@chosen}
      options={@options}
      on.search={@typed = value}
      on.change={@chosen = value}
    />
  </div>
}

view Review(month: YearMonth, left_out: List<Text>, proposal: Proposal, on.close) {
  live decision = calls.deciding_on(proposal)
  live count = proposal.assignments.size

  <form
    on.submit={
      news = "{@count.with_noun("trip has", "trips have")} been assigned."
      await Server.fill.accept(month, left_out, @decision.seen)
      toasts.show(news, kind: :success)
      await on.close()
    }
  >
    <p class="alert left-over" class.warning={not proposal.uncovered.is_empty()}>
      if proposal.uncovered.is_empty() {
        "No trip would stay uncovered."
      } else {
        "Would stay uncovered: {proposal.uncovered.join(", ")}."
      }
    </p>
    if not proposal.skipped.is_empty() {
      <p class="alert skipped">
        "Skipped until they accept their invitation: {proposal.skipped.join(", ")}."
      </p>
    }
    <AssignmentTable proposal={proposal}/>
    <TotalTable totals={proposal.totals}/>
    <footer>
      <button type="button" on.click={on.close()}>"Drop it"</button>
      <button class="primary" disabled={@count == 0}>"Accept"</button>
    </footer>
  </form>
}

data AssignmentRow { code: Text, report: Text, pilot: Text }
AssignmentRow is fields.Fields

view AssignmentTable(proposal: Proposal) {
  live rows = proposal.assignments.map(it => AssignmentRow {
    code: it.code,
    report: it.report.short_label(),
    pilot: proposal.totals.first_where(total => total.id == it.pilot)?.name
      else panic("every pilot on the list has a total"),
  })

  live columns = [
    data_table.column("code", "Trip"),
    data_table.column("report", "Report", sortable: false),
    data_table.column("pilot", "Pilot", cell_class: "wrap"),
  ]
  live table = data_table.table(@rows, row => row.code, @columns)

  <data_table.Table
    class="proposed"
    table={@table}
    label="Proposed pilots"
    empty="No trip can be filled."
    cards={false}
  />
  if @table.page_count > 1 { <data_table.Footer table={@table}/> }
}

view TotalTable(totals: List<Total>) {
  live columns = [
    data_table.column("name", "Pilot", cell_class: "wrap"),
    data_table.column("minutes", "Would fly"),
  ]
  live table = data_table.table(totals, total => total.id, @columns)

  <data_table.Table class="totals" table={@table} label="Resulting totals" cards={false}>
    view cell(total, field) {
      if field == "name" { "{total.name}" } else { "{hours_label(total.minutes)}" }
    }
  </data_table.Table>
  if @table.page_count > 1 { <data_table.Footer table={@table}/> }
}
