import calls { Edit }
import server/scenarios { Checkpoint, checkpoint, last_as_reply, wait }
import ./fixtures { april, open_april, terms }
import ./main { play }
import ./months
import ./people { new_pilot }

fn newest_mail(name: Str, since: Checkpoint) -> List<Text> {
  wait(10s)
  sent = since.outgoing_calls("MAIL {name}@example.com")
  if sent.is_empty() { return [] }
  last_as_reply(sent).body.lines().filter(line => not line.is_blank()).map(line => Text(line))
}

test "pilots are mailed at each stage, and the planner at the award" with scenarios {
  play(() => {
    _ = new_pilot("Ann")
    since = checkpoint()
    planner = open_april()
    link = "https://app.example/months/2027-04"
    expect newest_mail("Ann", since) == ["Rank your trips by Mon 1 Mar, 03:00, DEN time.", link]

    _ = planner.send(Server.months.set_terms(april, Edit.of(terms(), terms("03-01 02:10"))))
    expect newest_mail("Ann", since) == ["Rank your trips by Mon 1 Mar, 02:10, DEN time.", link]
    expect newest_mail("admin", since).is_empty()

    wait(10m)
    expect newest_mail("Ann", since) == ["Bidding has closed.", link]
    expect newest_mail("admin", since)[1] == "https://app.example/planning/2027-04"
  })
}
