// The buttons with which a planner takes a month from one stage to the next.
import calls
import router
import widgets/dialog
import ../../share/base_time { month_title }
import ../../src/months { Posting }
import ./month_forms { TermsDialog, terms_of }

pub view TermsButton(month: Posting) {
  var is_editing = false

  <button on.click={@is_editing = true}>"Deadline and limits"</button>
  if @is_editing {
    <TermsDialog month={month} on.close={@is_editing = false}/>
  }
}

pub view OpenButton(month: Posting) {
  live decision = calls.deciding_on(terms_of(month))

  <button
    class="primary"
    on.click={
      detail = "Pilots can bid until {month.deadline.label()}. You can still add or withdraw trips, but not edit them."
      if await dialog.confirm("Open {month_title(month.id)}?", detail: detail, accept: "Open now") {
        await Server.months.open(month.id, @decision.seen)
      }
    }
  >
    "Open bidding"
  </button>
}

pub view DeleteButton(month: Posting) {
  live decision = calls.deciding_on(Int(month.trips.size))

  <button
    class="ghost"
    on.click={
      question =
        "Delete {month_title(month.id)} and its {month.trips.size.with_noun("trip", "trips")}?"
      if await dialog.confirm(question, accept: "Delete", is_destructive: true) {
        await Server.months.delete(month.id, @decision.seen)
        router.push("/")
      }
    }
  >
    "Delete draft"
  </button>
}
