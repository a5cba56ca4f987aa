import test_tabs { css }
import time
import server/scenarios
import ./fixtures { april, plan_april }
import ./main { play }
import ./months

const headings = "trip,report,release,flying,stops\n"
const good_line = "A1,2027-04-01 06:00,2027-04-02 18:00,9:30,ORD\n"

test "a mistake names its line, and keeps the whole file out" with scenarios {
  play(() => {
    planner = plan_april()
    for (line, message) in [
      (good_line, "This month already has a trip A1."),
      ("B2,4/1/27 6:00,2027-04-02 18:00,9,ORD", "Write the report in the form 2027-04-01 06:00."),
      ("B2,2027-04-01 06:00,2027-04-03,9,ORD", "Write the release in the form 2027-04-01 06:00."),
      ("B2,2027-04-01 06:00", "Its cells don't match the headings."),
    ] {
      expect planner.send(Server.trip_import.add_all(april, "{headings}{good_line}{line}")) fails e
        and e.message == "Line 3: {message} No trips were added."
    }

    for sheet in ["", headings, good_line] {
      expect planner.send(Server.trip_import.add_all(april, sheet)) fails e and e.kind is :invalid
    }

    expect planner.send(Server.months.get(april)).trips.is_empty()
  })
}

test "columns may come in any order, with any usual separator" {
  sheet = "\u{feff}Stops,Trip,Note,Report,Release,Flying\r\n,,,,,\r\nORD, A1 ,x,2027-04-01 06:00,2027-04-02 18:00,9:30\r\n"
  rows = read_rows(sheet.replace(",", each(",", ";", "\t")))
  expect rows == [(3, read_rows("{headings}{good_line}")[0].1)]
}

test "a time is read as it was meant or refused, however much of it is missing" (
  date: time.Date,
  hour: u8,
  minute: u8,
) {
  clock = "{(hour % 24).zero_pad(2)}:{(minute % 60).zero_pad(2)}"
  meant = zone.LocalTime.read("{date}T{clock}") else panic("that's a time")
  for whole in ["{date} {clock}", "{date}T{clock}", "{date} {clock}:00"] {
    for size in 0..=whole.size {
      for cells in ["{whole[..size]},{whole}", "{whole},{whole[..size]}"] {
        rows = read_rows("{headings}A1,{cells},9,ORD") catch _ {
          expect size < whole.size
          continue
        }

        expect rows[0].1.report == meant and rows[0].1.release == meant
      }
    }
  }
}

test "a planner is told of a bad file, and can import the template" with scenarios, test_tabs {
  play(() => {
    tab = plan_april().open_tab("/planning/2027-04")
    tab.click("Import")
    tab.add_file("bad.csv", "text/csv", good_line)
    tab.drop_files(css(".drop-zone"), ["bad.csv"])
    expect tab.has_text(css("dialog"), "The first line needs these headings")

    tab.click("Download a template")
    tab.add_file("trips.csv", "text/csv", tab.downloads()[0].body)
    tab.drop_files(css(".drop-zone"), ["trips.csv"])
    expect tab.is_visible("Added 1 trip.") and tab.is_visible("DEN–ORD–BOS–DEN")
  })
}

test "a planner who drops two files is told to import one at a time" with scenarios, test_tabs {
  play(() => {
    tab = plan_april().open_tab("/planning/2027-04")
    tab.click("Import")
    tab.add_file("a.csv", "text/csv", "{headings}{good_line}")
    tab.add_file("b.csv", "text/csv", "{headings}{good_line.replace("A1", "B2")}")
    tab.drop_files(css(".drop-zone"), ["a.csv", "b.csv"])
    expect tab.texts(css("dialog .alert")) == ["Import one file at a time. No trips were added."]
  })
}

test "whatever is dropped, either all of its trips are posted, or none are and the planner is told"
    with scenarios, test_tabs {
  set_time_limit(2m)
  play(() => {
    planner = plan_april()
    tab = planner.open_tab("/planning/2027-04")
    tab.click("Import")
    names = List.filled_by(each(1..=3), i => "{i}.csv")
    for i, name in names {
      line = good_line.replace("A1", "A{i}")
      tab.add_file(name, "text/csv", if each(true, false) { "{headings}{line}" } else { line })
    }

    tab.drop_files(css(".drop-zone"), names.map(name => name[..]))
    is_refused = tab.count(css("dialog .alert")) == 1
    posted = planner.send(Server.months.get(april)).trips
    expect posted.size == if is_refused { 0 } else { names.size }
  })
}
