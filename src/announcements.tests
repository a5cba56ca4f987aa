import calls { Edit }
import server/scenarios {
  Checkpoint, anonymous, checkpoint, day, last_as_reply, mail_relay_address, set_peer, start, wait,
}
import ./cover_fixtures { Airline, award_april, mail_counts }
import ./fixtures { april, close_bidding, may, open_april, terms }
import ./main { good_settings, play }
import ./months
import ./people
import ./people_fixtures { hire }
import ./reset

fn newest_mail(name: Str, since: Checkpoint) -> List<Text> {
  wait(10s)
  sent = since.outgoing_calls("MAIL {name}@example.com")
  if sent.is_empty() { return [] }
  last_as_reply(sent).body.lines().filter(line => not line.is_blank()).map(line => Text(line))
}

test "pilots are mailed at each stage, and the planner at the award" with scenarios {
  play(() => {
    _ = hire("Ann")
    since = checkpoint()
    planner = open_april()
    link = "https://app.example/months/2027-04"
    expect newest_mail("Ann", since) == ["Rank your trips by Mon 1 Mar, 03:00, DEN time.", link]

    _ = planner.send(Server.months.set_terms(april, Edit.of(terms(), terms("03-01 02:10"))))
    expect newest_mail("Ann", since) == ["Rank your trips by Mon 1 Mar, 02:10, DEN time.", link]
    expect newest_mail("admin", since).is_empty()

    wait(10m)
    expect newest_mail("Ann", since) == ["Bidding has closed.", link]
    expect newest_mail("admin", since)[1] == "https://app.example/planning/2027-04"
  })
}

test "mail waits through a start with no SITE_URL, and then goes out once" with scenarios {
  play(() => {
    (airline, at_first) = (award_april(), checkpoint())
    expect airline.assign("E", airline.ann) == "saved" and mail_counts(at_first) == [1, 0, 0]
    set_peer("smtp", :down)
    expect airline.move("A", airline.ann.place(), :uncovered) == "saved"
    wait(10s)

    since = checkpoint()
    start(["SITE_URL="])
    wait(5m)
    expect airline.move("E", airline.ann.place(), :uncovered) == "saved"
    wait(10s)

    set_peer("smtp", :ok)
    start(good_settings())
    expect mail_counts(since) == [2, 0, 0]
    expect since.outgoing_calls("MAIL")
      .all(sent => sent.body.contains("https://app.example/months/2027-04"))
    expect since.was_logged("mail about bidding and schedules is being held")

    start([])
    wait(15m)
    expect mail_counts(since) == [2, 0, 0]
  })
}

test "with no SITE_URL nobody is invited, and held mail skips someone who is then disabled"
    with scenarios {
  play(() => {
    (airline, since) = (award_april(), checkpoint())
    Airline { planner, ann, cy, .. } = airline
    start(["SITE_URL="])
    no_mail = "This site can't send email yet."
    expect planner.send(Server.people.invite("Di", "Di@example.com", :pilot)) fails e
      and e.message == no_mail
    expect anonymous().send(Server.reset.send_link("Bob@example.com")) fails e
      and e.message == no_mail
    expect planner.send(Server.people.list()).all(person => person.name != "Di")

    expect airline.move("A", ann.place(), cy.place()) == "saved"
    planner.send(Server.people.set_disabled(ann.id, true))
    start(good_settings())
    expect mail_counts(since) == [0, 0, 1]
  })
}

// The server can't tell that the last two are wrong until it tries them.
type Mistake = blank(Setting) | nonsense(Setting) | no_relay_there | relay_refuses_us

table Setting | variable: Str {
  relay       | "SMTP"
  sender      | "MAIL_FROM"
  site        | "SITE_URL"
}

fn Mistake.setting(self) -> Text {
  match self {
    :blank(setting) => "{setting.variable}="
    :nonsense(setting) => "{setting.variable}=what is this?"
    :no_relay_there | :relay_refuses_us => {
      address = mail_relay_address("wrong")
      set_peer("wrong", if self is :no_relay_there { :down } else { :status(550) })
      "SMTP={address}"
    }
  }
}

test "no wrong setting loses any kind of mail, however long it stays wrong" with scenarios {
  set_time_limit(3m)
  play(() => {
    (airline, since) = (award_april(), checkpoint())
    mistake: Mistake = each(
      :blank(each(Setting.all)),
      :nonsense(each(Setting.all)),
      :no_relay_there,
      :relay_refuses_us,
    )
    start([mistake.setting()])
    airline.open_next_month()
    _ = airline.planner.send(Server.months.set_terms(may, Edit.of(terms(), terms("03-02 12:00"))))
    close_bidding(airline.planner, may)
    expect airline.move("A", airline.ann.place(), :uncovered) == "saved"
    wait(each(5m, day * 40), jumps: 10)

    start(good_settings())
    wait(10s)
    sent = since.outgoing_calls("MAIL Ann@example.com").filter(it => it.peer == "smtp")
    expect sent.map(it => it.header("subject")).sorted() == [
      "Bidding is open for May 2027",
      "The deadline or the limits for May 2027 have changed",
      "The schedules for May 2027 are ready",
      "Your schedule for April 2027 has changed",
    ]
    expect sent.all(it => it.body.contains("https://app.example/months/2027-0"))
  })
}
