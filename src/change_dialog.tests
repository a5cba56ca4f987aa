// The dialogs in which a planner changes one trip from the roster.
import test_tabs { BrowserTab, css }
import server/scenarios { becomes_true, wait }
import ./cover_fixtures { award_april, later_d }
import ./main { play }

fn flying(tab: BrowserTab) -> List<Text> { tab.texts(css(".line:not(.dates) .line-flying")) }

test "a planner sees why a pilot has no room, and assigns, moves and takes off a trip"
    with scenarios, test_tabs {
  play(() => {
    airline = award_april()
    tab = airline.planner.open_tab("/planning/2027-04")
    tab.click("Assign B")
    expect tab.texts(css("optgroup[label='Has room'] option"))
      == ["Bob, with 5:00", "Cy, with 0:00"]
    tab.type("Give it to", "Ann, with 15:00")
    expect tab.is_visible("It leaves only 11:59 of rest after A, and they need 12:00.")
    expect tab.is_disabled(css("dialog .primary"))
    tab.type("Give it to", "Cy, with 0:00")
    tab.click(css("dialog .primary"))
    expect tab.count(css("dialog")) == 0 and flying(tab) == ["15:00", "5:00", "6:00", "25:00"]

    tab.click(css(".bar[aria-label^='D:']"))
    expect tab.is_visible("Bob has this trip.") and tab.count(css("optgroup option")) == 2
    tab.type("Give it to", "Ann, with 15:00")
    tab.click(css("dialog .primary"))
    tab.click("Covered (3)")
    expect tab.texts(css(".trip-name b")) == ["A", "B", "D"]
    expect tab.texts(css(".room")) == ["Ann", "Cy", "Ann"]

    tab.click("Change A")
    tab.click("Take it off")
    expect tab.texts(css(".figure")) == ["2 of 5", "3", "11:00", "40:00"]
    expect flying(tab) == ["5:00", "0:00", "6:00", "40:00"]
  })
}

test "a planner doesn't move a trip that another has just assigned" with scenarios, test_tabs {
  play(() => {
    airline = award_april()
    tab = airline.planner.open_tab("/planning/2027-04")
    tab.click("Assign C")
    tab.type("Give it to", "Cy, with 0:00")

    // The screen either hasn't heard of the change, or has just been redrawn under their finger.
    is_cut_off = each(false, true)
    if is_cut_off { tab.set_network(:offline) }
    expect airline.assign("C", airline.ann) == "saved"
    if not is_cut_off {
      expect becomes_true(5s, () => tab.is_visible("Ann has this trip."))
    }

    tab.click(css("dialog .primary"))
    tab.set_network(:ok)
    expect becomes_true(30s, () => tab.is_visible("Ann has this trip."))
    expect becomes_true(30s, () => tab.has_text(css("dialog"), "changed"))
    expect airline.history() == ["Admin: C from uncovered to Ann"]
  })
}

test "a trip that has ended can only be retimed" with scenarios, test_tabs {
  play(() => {
    var airline = award_april()
    airline.skip_to("04-08 18:00")
    tab = airline.planner.open_tab("/planning/2027-04")
    tab.click("Assign B")
    expect tab.is_visible("Trip B ended on Thu 8 Apr, 18:00, so it can only be retimed.")
    expect tab.texts(css("dialog button")) == ["Retime", "Close"]
    tab.click("Retime")
    tab.type("Flying time", "6:10")
    tab.click("Retime it")
    expect flying(tab) == ["15:00", "5:00", "0:00", "31:10"]
  })
}

test "a trip that reports while its dialog is open says what to do, and offers only a retiming"
    with scenarios, test_tabs {
  play(() => {
    var airline = award_april()
    airline.skip_to("04-05 05:59")
    tab = airline.planner.open_tab("/planning/2027-04")
    tab.click(css(".bar[aria-label^='A:']"))
    expect tab.is_visible("Take it off")
    wait(65s)
    expect tab.has_text(css("dialog"), "Retime it to what was flown, and add a trip for the rest.")
    expect tab.texts(css("dialog button")) == ["Retime", "Close"]
  })
}

// ## The form for retiming

const fields: [Str; 3] = ["Report, base time", "Release, base time", "Flying time"]

fn open_form(tab: BrowserTab, code: Str) {
  tab.click(css(".bar[aria-label^='{code}:']"))
  tab.click("Retime")
}

fn fill_in(tab: BrowserTab, values: [Str; 3]) {
  for i, value in values { tab.type(fields[i], value) }
}

fn shown(tab: BrowserTab) -> Text { fields.map(field => tab.value(field)).join(" ") }

test "a planner retimes a trip from the roster, in a form that starts with its present figures"
    with scenarios, test_tabs {
  play(() => {
    airline = award_april()
    tab = airline.planner.open_tab("/planning/2027-04")
    open_form(tab, "D")
    expect shown(tab) == "2027-04-20T06:00 2027-04-20T18:00 5:00"
    tab.click("Retime it")
    expect tab.has_text(css("dialog"), "That wouldn't change trip D.")
    fill_in(tab, ["2027-04-21T08:00", "2027-04-21T21:00", "13:01"])
    tab.click("Retime it")
    expect tab.is_visible("That's more flying than the trip has time for.")
    tab.type("Flying time", "6:30")
    tab.click("Retime it")
    expect tab.count(css("dialog")) == 0 and airline.find("D").0.timing() == later_d()

    // What's typed and then dropped doesn't come back.
    open_form(tab, "D")
    tab.type("Flying time", "1:00")
    tab.click("Close")
    open_form(tab, "D")
    expect shown(tab) == "2027-04-21T08:00 2027-04-21T21:00 6:30"
    tab.click("Close")
    open_form(tab, "B")
    expect shown(tab) == "2027-04-08T05:59 2027-04-08T18:00 6:00"
    tab.type("Report, base time", "2027-04-08T06:00")
    tab.click("Retime it")
    expect tab.texts(css(".room"))[0] == "Ann, Bob, Cy"
  })
}

test "a planner doesn't retime a trip that another has just retimed or moved"
    with scenarios, test_tabs {
  play(() => {
    airline = award_april()
    tab = airline.planner.open_tab("/planning/2027-04")
    open_form(tab, "D")
    fill_in(tab, ["2027-04-22T06:00", "2027-04-22T18:00", "5:00"])

    // The screen either hasn't heard of the change, or has just been redrawn under their finger.
    (is_cut_off, is_moved) = (each(false, true), each(false, true))
    if is_cut_off { tab.set_network(:offline) }
    expect "saved"
      == if is_moved {
        airline.move("D", airline.bob.place(), airline.cy.place())
      } else {
        airline.retime("D", later_d())
      }

    news = if is_moved { "Cy has this trip." } else { "Wed 21 Apr, 08:00" }
    if not is_cut_off {
      expect becomes_true(5s, () => tab.has_text(css("dialog"), news))
    }

    tab.click("Retime it")
    tab.set_network(:ok)
    expect becomes_true(30s, () => tab.has_text(css("dialog"), news))
    expect becomes_true(30s, () => tab.has_text(css("dialog"), "changed"))
    wait(1m)
    expect airline.history().size == 1
  })
}
