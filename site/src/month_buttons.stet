// The buttons with which a planner takes a month from one stage to the next.
import calls
import router
import widgets/dialog
import ../../share/base_time { month_title }
import ../../share/month_terms { Terms }
import ../../src/bids { Turnout }
import ../../src/closing
import ../../src/months { Posting }
import ./month_forms { TermsDialog }

pub view TermsButton(month: Posting) {
  var is_editing = false

  <button on.click={@is_editing = true}>"Deadline and limits"</button>
  if @is_editing {
    <TermsDialog month={month} on.close={@is_editing = false}/>
  }
}

pub view OpenButton(month: Posting) {
  live decision = calls.deciding_on(Terms(month.deadline, month.limits))

  <button
    class="primary"
    on.click={
      detail = "Pilots can bid until {month.deadline.label()}. You can still add or withdraw trips, but not edit them."
      if await dialog.confirm("Open {month_title(month.id)}?", detail: detail, accept: "Open now") {
        await Server.months.open(month.id, @decision.seen)
      }
    }
  >
    "Open bidding"
  </button>
}

pub view CloseButton(month: Posting, turnout: Turnout) {
  live decision = calls.deciding_on(turnout)
  live waiting = match turnout.yet_to_bid.size {
    0 => "Every pilot has bid."
    else => "{turnout.yet_to_bid.size.with_noun("pilot hasn't", "pilots haven't")} bid, and will be awarded no trips."
  }

  <button
    class="primary"
    on.click={
      detail = "{@waiting} The award is made at once, and is final. If you wait, bidding closes by itself on {month.deadline.label()}."
      if await dialog.confirm("Close bidding early?", detail: detail, accept: "Close and award") {
        await Server.closing.close_now(month.id, @decision.seen)
      }
    }
  >
    "Close bidding"
  </button>
}

pub view DeleteButton(month: Posting) {
  live decision = calls.deciding_on(Int(month.trips.size))

  <button
    class="ghost"
    on.click={
      question =
        "Delete {month_title(month.id)} and its {month.trips.size.with_noun("trip", "trips")}?"
      if await dialog.confirm(question, accept: "Delete", is_destructive: true) {
        await Server.months.delete(month.id, @decision.seen)
        router.push("/")
      }
    }
  >
    "Delete draft"
  </button>
}
