import calls { Edit }
import server/scenarios { Checkpoint, checkpoint, last_as_reply, set_peer, start, wait }
import ./cover_fixtures { award_april, mail_counts }
import ./fixtures { april, open_april, terms }
import ./main { play }
import ./months
import ./people { new_pilot }

fn newest_mail(name: Str, since: Checkpoint) -> List<Text> {
  wait(10s)
  sent = since.outgoing_calls("MAIL {name}@example.com")
  if sent.is_empty() { return [] }
  last_as_reply(sent).body.lines().filter(line => not line.is_blank()).map(line => Text(line))
}

test "pilots are mailed at each stage, and the planner at the award" with scenarios {
  play(() => {
    _ = new_pilot("Ann")
    since = checkpoint()
    planner = open_april()
    link = "https://app.example/months/2027-04"
    expect newest_mail("Ann", since) == ["Rank your trips by Mon 1 Mar, 03:00, DEN time.", link]

    _ = planner.send(Server.months.set_terms(april, Edit.of(terms(), terms("03-01 02:10"))))
    expect newest_mail("Ann", since) == ["Rank your trips by Mon 1 Mar, 02:10, DEN time.", link]
    expect newest_mail("admin", since).is_empty()

    wait(10m)
    expect newest_mail("Ann", since) == ["Bidding has closed.", link]
    expect newest_mail("admin", since)[1] == "https://app.example/planning/2027-04"
  })
}

test "mail waits through a start with no SITE_URL, and then goes out once" with scenarios {
  play(() => {
    (airline, at_first) = (award_april(), checkpoint())
    expect airline.assign("E", airline.ann) == "saved" and mail_counts(at_first) == [1, 0, 0]
    set_peer("smtp", :down)
    expect airline.move("A", airline.ann.place(), :uncovered) == "saved"
    wait(10s)

    since = checkpoint()
    start(["SITE_URL="])
    wait(5m)
    expect airline.move("E", airline.ann.place(), :uncovered) == "saved"
    wait(10s)

    set_peer("smtp", :ok)
    start(["SITE_URL=https://app.example"])
    expect mail_counts(since) == [2, 0, 0]
    expect since.outgoing_calls("MAIL")
      .all(sent => sent.body.contains("https://app.example/months/2027-04"))
    expect since.was_logged("mail about bidding and schedules is being held")

    start([])
    wait(15m)
    expect mail_counts(since) == [2, 0, 0]
  })
}
