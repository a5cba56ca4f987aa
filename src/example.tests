// Follows "Try a month" in README.md, by the same buttons. If this has to change, so does that.
import test_tabs { BrowserTab, css, open_tab }
import server/scenarios { checkpoint }
import ./account { mailed_code, sign_in_by_form }
import ./main { play }

const sheet = """
  trip,report,release,flying,stops
  A,2027-04-16 06:00,2027-04-18 18:00,15:00,ORD BOS
  B,2027-04-19 05:59,2027-04-19 18:00,6:00,SFO
  C,2027-04-22 06:00,2027-04-24 18:00,15:00,SEA ANC
  D,2027-04-26 06:00,2027-04-26 18:00,5:00,PHX
  """

// Returns the code in their invitation's link.
fn invite_by_form(tab: BrowserTab, name: Str) -> Text {
  since = checkpoint()
  tab.click("Invite someone")
  tab.type("Their name", name)
  tab.type("Their email", "{name.lower_ascii()}@example.com")
  tab.click("Send invitation")
  mailed_code(name.lower_ascii(), since)
}

fn open_month_as(tab: BrowserTab, name: Str) {
  tab.visit("/")
  sign_in_by_form(tab, name, "a-password")
  tab.click(css(".month"))
}

fn accept_and_bid(tab: BrowserTab, name: Str, code: Str, wishes: [Str]) {
  tab.visit("/reset#{code}")
  tab.type("Password", "a-password")
  tab.click("Set password")
  tab.click("Sign in with it")
  open_month_as(tab, name)
  for wish in wishes { tab.click("Add {wish}") }
}

test "the README's month goes as it says" with scenarios, test_tabs {
  set_time_limit(2m)
  play(() => {
    tab = open_tab("/")
    sign_in_by_form(tab, "admin", "a-password")
    tab.click("People")
    (anns_code, bobs_code) = (invite_by_form(tab, "Ann"), invite_by_form(tab, "Bob"))

    tab.click("Months")
    tab.click("Set up a month")
    tab.type("Base airport", "DEN")
    tab.type("Time zone at base", "denver")
    tab.click("America/Denver")
    tab.type("Bidding closes, base time", "2027-03-31T23:00")
    tab.click("Create month")
    tab.click("Import")
    tab.add_file("trips.csv", "text/csv", sheet)
    tab.drop_files(css(".drop-zone"), ["trips.csv"])
    tab.click("Open bidding")
    tab.click("Open now")

    accept_and_bid(tab, "ann", anns_code, ["A", "B"])
    accept_and_bid(tab, "bob", bobs_code, ["A", "B", "C"])

    tab.click("Sign out")
    open_month_as(tab, "admin")
    tab.click("Close bidding")
    tab.click("Close and award")
    expect tab.texts(css(".line:not(.dates) :is(.line-name, .bar b)"))
      == ["Ann", "A", "Bob", "B", "C", "Uncovered", "D"]

    tab.click("Sign out")
    open_month_as(tab, "ann")
    expect tab.texts(css(".wish-title")) == ["A 15:00 Granted", "B 6:00 Refused"]
    expect tab.texts(css(".reason"))
      == ["Leaves only 11:59 of rest after A, which you ranked higher. You need 12:00."]

    tab.click("Sign out")
    open_month_as(tab, "bob")
    expect tab.texts(css(".wish-title")) == ["A 15:00 Refused", "B 6:00 Granted", "C 15:00 Granted"]
    expect tab.texts(css(".reason")) == ["A more senior pilot got it."]
  })
}
