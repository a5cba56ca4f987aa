import test_tabs { BrowserTab, css }
import server/scenarios { becomes_true }
import ./cover_fixtures { award_april, later_d }
import ./fixtures {
  april, bar_columns, close_bidding, details, may, open_april, open_may, rank, timing,
}
import ./main { play }
import ./people_fixtures { hire }
import ./trips

test "at closing, a pilot's screen turns into their schedule, with each kind of reason"
    with scenarios, test_tabs {
  play(() => {
    (planner, ann, bo) = (open_april(), hire("Ann").client, hire("Bo").client)
    planner.send(Server.trips.add(april, details("G7", "04-15 06:00", "04-15 12:00", "2")))
    planner.send(Server.trips.add(april, details("H8", "04-20 06:00", "04-20 18:00", "10:09")))
    rank(ann, ["D4"])
    rank(bo, ["D4", "G7", "A1", "B2", "C3", "F6", "H8"])
    planner.send(Server.trips.withdraw(april, "G7"))
    tab = bo.open_tab("/months/2027-04")
    close_bidding(planner)

    expect becomes_true(5s, () => tab.is_visible("Your schedule"))
    expect tab.texts(css(".figure")) == ["2 of 7", "2 of 2", "25", "19:52 of 30:00"]
    expect tab.texts(css(".trip-name b")) == ["A1", "F6"]
    expect tab.texts(css("tbody .badge")) == ["No. 3", "No. 6"]
    expect tab.texts(css(".reason")) == [
      "A more senior pilot got it.",
      "The planner withdrew this trip.",
      "Overlaps A1, which you ranked higher.",
      "Leaves only 11:30 of rest after A1, which you ranked higher. You need 12:00.",
      "Would bring your April flying to 30:01, over the maximum of 30:00.",
    ]

    // A1 is from Thursday to Saturday, and F6 from Thursday to Sunday.
    expect bar_columns(tab, "A1") == (4, 6) and bar_columns(tab, "F6") == (4, 7)
    expect tab.count(css(".week")) == 5 and tab.texts(css(".week:last-child .bar b")) == ["F6"]
    expect tab.texts(css(".week:last-child .date")) == ["26", "27", "28", "29", "30", "1", "2"]

    tab.click("Add to my calendar")
    file = tab.downloads()[0].text()
    expect file.lines().count(line => line == "BEGIN:VEVENT") == 2
    expect file.contains("DTSTART:20270401T120000Z\r\nDTEND:20270404T000000Z\r\nSUMMARY:A1 DEN–ORD")
  })
}

test "a trip from last month is named in a refusal, and takes days off" with scenarios, test_tabs {
  play(() => {
    (planner, ann) = (open_april(), hire("Ann").client)
    open_may(planner)
    rank(ann, ["F6"])
    rank(ann, ["M1", "M2", "M3"], may)
    close_bidding(planner)
    reasons: List<Text> = [
      "Overlaps your April trip F6.",
      "Leaves only 10:00 of rest after your April trip F6. You need 12:00.",
    ]

    tab = ann.open_tab("/months/2027-05")
    expect tab.texts(css(".reason")) == reasons
    expect tab.texts(css(".wish .badge")) == ["Ruled out", "Ruled out", "Fits"]
    close_bidding(planner, may)
    tab.reload()
    expect tab.texts(css(".reason")) == reasons
    expect tab.texts(css(".figure")) == ["1 of 3", "1 of 1", "24", "30:00 of 30:00"]
    expect tab.texts(css(".bar-nearby b")) == ["F6"]
  })
}

test "a pilot who didn't bid, or came too late to, is told so" with scenarios, test_tabs {
  play(() => {
    (planner, ann) = (open_april(), hire("Ann").client)
    close_bidding(planner)
    expect ann.open_tab("/months/2027-04").is_visible("You didn't rank any trips.")
    expect hire("Bo").client
      .open_tab("/months/2027-04")
      .is_visible("You weren't on the seniority list when this month was awarded.")
  })
}

// `texts` gives all of a reason even if the screen cuts it off, so this measures the layout.
test "every reason can be read whole, before and after the award" with scenarios, test_tabs {
  play(() => {
    (planner, ann) = (open_april(), hire("Ann").client)
    longest_code = "WWWWWWWW"
    planner.send(Server.trips.add(april, details(longest_code, "04-19 06:00", "04-19 18:01", "1")))
    rank(ann, ["A1", "B2", "C3", longest_code, "E5", "D4"])
    tab = ann.open_tab("/months/2027-04")
    tab.resize(390, 800)
    tab.click("Rank them (6)")
    expect_whole_reasons(tab, 4)

    close_bidding(planner)
    expect becomes_true(5s, () => tab.is_visible("Your schedule"))
    expect_whole_reasons(tab, 4)
  })
}

fn expect_whole_reasons(tab: BrowserTab, count: Int) {
  for width in [320, 390, 800, 1280] {
    tab.resize(width, 800)
    boxes = tab.bounding_boxes(css(".reason"))
    expect boxes.size == count
    expect boxes.all(box => box.x >= 0.0 and box.x + box.width <= F64(width))

    // A box that's cut off at the bottom has less room than even narrow letters need.
    for i, reason in tab.texts(css(".reason")) {
      expect boxes[i].width * boxes[i].height >= 80.0 * F64(reason.char_count())
    }

    expect not tab.overflows_horizontally(css(".wish, .wish *"))
  }
}

// ## After a planner's changes

test "an assigned trip is marked, on the schedule and in the calendar file"
    with scenarios, test_tabs {
  play(() => {
    airline = award_april()
    tab = airline.ann.client.open_tab("/months/2027-04")
    expect tab.count(css(".outdated")) == 0 and not tab.is_visible("Changes to your schedule")
    expect airline.assign("C", airline.ann) == "saved"

    expect becomes_true(5s, () => tab.texts(css(".trip-name b")) == ["A", "C"])
    expect tab.texts(css("tbody .badge")) == ["No. 1", "Assigned"]
    expect tab.texts(css(".bar b")) == ["A", "C"]
    expect tab.texts(css(".figure")) == ["1 of 1", "1 of 3", "24", "30:00 of 30:00"]
    expect tab.texts(css(".event")) == ["C was assigned to you"]
    expect tab.texts(css(".author")) == ["By Admin, on Mon 1 Mar, 02:00"]
    expect tab.is_visible("This is as it was at the award. Your schedule has changed since.")

    tab.click("Add to my calendar")
    expect tab.downloads()[0].text().lines().filter(line => line.starts_with("SUMMARY"))
      == ["SUMMARY:A DEN–ORD–BOS–DEN", "SUMMARY:C DEN–ORD–BOS–DEN (assigned)"]
  })
}

test "after a move, each pilot sees their own change, and their wishes as they were"
    with scenarios, test_tabs {
  play(() => {
    airline = award_april()
    expect airline.move("A", airline.ann.place(), airline.bob.place()) == "saved"

    ann = airline.ann.client.open_tab("/months/2027-04")
    expect ann.is_visible("You have no trips this month.") and ann.count(css(".bar")) == 0
    expect ann.texts(css(".wish .badge")) == ["Granted"] and ann.count(css(".outdated")) == 1
    expect ann.texts(css(".event")) == ["A was taken off you"]
    sent = airline.ann.client.post_call(Server.schedules.my_trips(april))
    expect not sent.contains("Bob") and not sent.contains(airline.bob.id)

    bob = airline.bob.client.open_tab("/months/2027-04")
    expect bob.texts(css("tbody .badge")) == ["Assigned", "No. 2"]
    expect bob.texts(css(".figure"))[3] == "20:00 of 30:00"
    expect bob.texts(css(".reason")) == ["A more senior pilot got it."]
    expect bob.texts(css(".event")) == ["A was assigned to you"]
    expect not bob.screen().contains("Ann")

    cy = airline.cy.client.open_tab("/months/2027-04")
    expect cy.count(css(".event, .outdated")) == 0
  })
}

test "a trip that's given back is marked, and a canceled one is gone" with scenarios, test_tabs {
  play(() => {
    airline = award_april()
    expect airline.move("A", airline.ann.place(), :uncovered) == "saved"
    expect airline.assign("A", airline.ann) == "saved"
    tab = airline.ann.client.open_tab("/months/2027-04")
    expect tab.texts(css("tbody .badge")) == ["Assigned"] and tab.count(css(".outdated")) == 0

    expect airline.move("A", airline.ann.place(), :canceled) == "saved"
    tab.reload()
    expect tab.texts(css(".event"))
      == ["A was taken off you", "A was assigned to you", "A was canceled"]
    expect not tab.is_visible("Add to my calendar")
  })
}

test "each of a pilot's changes has the figures that its trip had then" with scenarios, test_tabs {
  play(() => {
    airline = award_april()
    expect airline.add_trip("F", "04-25 06:00", "04-25 18:00", "5:00") == "saved"
    expect airline.assign("F", airline.cy) == "saved"
    expect airline.retime("F", timing("04-26 06:00", "04-26 18:00", "6:00")) == "saved"
    expect airline.move("F", airline.cy.place(), :canceled) == "saved"

    tab = airline.cy.client.open_tab("/months/2027-04")
    expect tab.texts(css(".my-changes :is(.event, small:not(.author))")) == [
      "F was assigned to you",
      "Sun 25 Apr, 06:00 – Sun 25 Apr, 18:00",
      "F was retimed",
      "From Sun 25 Apr, 06:00 – Sun 25 Apr, 18:00 · 5:00 of flying",
      "To Mon 26 Apr, 06:00 – Mon 26 Apr, 18:00 · 6:00 of flying",
      "F was canceled",
      "Mon 26 Apr, 06:00 – Mon 26 Apr, 18:00",
    ]
    tab.visit("/")
    expect tab.is_visible("5 trips from DEN")
  })
}

test "a pilot who joined after the award sees the trips that they're assigned"
    with scenarios, test_tabs {
  play(() => {
    (airline, dee) = (award_april(), hire("Dee"))
    expect airline.assign("E", dee) == "saved"
    tab = dee.client.open_tab("/months/2027-04")
    expect tab.texts(css(".trip-name b")) == ["E"]
      and tab.texts(css("tbody .badge")) == ["Assigned"]
    expect tab.texts(css(".figure")) == ["29", "5:00 of 30:00"]
    expect tab.is_visible("You weren't on the seniority list when this month was awarded.")
    tab.visit("/")
    expect tab.is_visible("You have 1 trip.")
  })
}

test "a pilot's schedule has a trip's new figures, and their wish has the old ones"
    with scenarios, test_tabs {
  play(() => {
    airline = award_april()
    tab = airline.bob.client.open_tab("/months/2027-04")
    expect airline.retime("D", later_d()) == "saved"

    expect becomes_true(5s, () => tab.texts(css(".event")) == ["D was retimed"])
    expect tab.texts(css(".figures")) == [
      "From Tue 20 Apr, 06:00 – Tue 20 Apr, 18:00 · 5:00 of flying",
      "To Wed 21 Apr, 08:00 – Wed 21 Apr, 21:00 · 6:30 of flying",
    ]
    expect tab.texts(css("tbody .badge")) == ["No. 2"] and bar_columns(tab, "D") == (3, 3)
    expect tab.has_text(css("tbody"), "Wed 21 Apr, 21:00")
    expect tab.texts(css(".figure"))[3] == "6:30 of 30:00"
    expect tab.texts(css(".wish .badge")) == ["Refused", "Granted"]
    expect tab.texts(css(".wish .muted"))[2..] == ["5:00", "Tue 20, 06:00 – Tue 20, 18:00"]
    expect tab.is_visible("This is as it was at the award. Your schedule has changed since.")

    tab.click("Add to my calendar")
    expect tab.downloads()[0]
      .text()
      .contains(
        "DTSTART:20270421T140000Z\r\nDTEND:20270422T030000Z\r\nSUMMARY:D DEN–ORD–BOS–DEN\r\n"
      )
  })
}

test "an assigned trip stays marked, and carries its new share into the next month"
    with scenarios, test_tabs {
  play(() => {
    airline = award_april()
    expect airline.assign("E", airline.cy) == "saved"
    expect airline.retime("E", timing("04-30 12:00", "05-02 00:00", "12:00")) == "saved"
    tab = airline.cy.client.open_tab("/months/2027-04")
    expect tab.texts(css("tbody .badge")) == ["Assigned"]
    expect tab.texts(css(".event")) == ["E was assigned to you", "E was retimed"]
    expect tab.texts(css(".figure"))[3] == "4:00 of 30:00"
    tab.click("Add to my calendar")
    expect tab.downloads()[0].text().contains("SUMMARY:E DEN–ORD–BOS–DEN (assigned)")

    airline.open_next_month()
    tab.visit("/months/2027-05")
    expect tab.texts(css(".carryover")) == ["Includes 8:00 carried in"]
  })
}
