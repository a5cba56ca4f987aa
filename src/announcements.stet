// Mails people when a month opens, when its terms change, when it's awarded and when a planner
// changes their schedule. A mail only has a link, so that nothing about a bid leaves the app.
import error
import json { Json }
import logging
import smtp
import time { YearMonth }
import server/jobs
import server/mail
import server/rules
import server/saved_state { Tx }
import ../share/base_time { month_title }
import ./mail_settings { Mailer }
import ./roles { Role }
import ./state { Month, database }

pub type News = opened | terms_changed | awarded | schedule_changed

data Announcement { member_id: Text, month: YearMonth, news: News }
Announcement is Json { is_saved = true }

data Outbox {}

Outbox is jobs.Queue {
  name = "announcements"
  Value = Announcement
}

// Planners are only told of an award, since that can happen without them.
pub fn announce(edit tx: Tx, month: YearMonth, news: News) {
  claim identical(tx.members, old tx.members)

  everyone = tx.members.list().items
  for member in everyone {
    if member.role == Role.pilot.rank() or news is :awarded {
      Outbox {}.add(edit tx, "{month}", Announcement { member_id: member.id, month, news })
    }
  }
}

// Each pilot gets one mail, however often they're listed.
pub fn announce_change(edit tx: Tx, month: YearMonth, pilots: [Text]) {
  claim identical(tx.members, old tx.members)

  for member_id in Set.of(pilots) {
    Outbox {}.add(edit tx, "{month}", Announcement { member_id, month, news: :schedule_changed })
  }
}

// Settings only change at a start, so with bad ones the queue isn't run, and its mail stays saved.
pub fn send_until_stopped() {
  (mailer, site_url) = (mail_settings.mailer(), mail_settings.site_url()) catch e {
    logging.warn(
      "mail about bidding and schedules is being held until a start with good settings: {e}"
    )
    return
  }

  // This start may have put a setting right, so mail that has failed doesn't wait for its next try.
  _ = database.change(rules.no_caller(), (_, tx) => Outbox {}.retry_all_now(edit tx)) catch e {
    logging.warn("mail that has failed will wait for its next try: {e}")
  }

  // A wrong relay, login or sender looks just like an outage or a refusal, so no mail is given up.
  options = jobs.Options { give_up: :not_ever }
  Outbox {}.run_calls(
    database,
    :one_peer,
    job => send(mailer, site_url, job.value),
    options: options,
  )
}

fn send(mailer: Mailer, site_url: Href, announcement: Announcement) {
  member = database.members().get(announcement.member_id) else return
  if member.disabled { return }

  id = announcement.month
  month = database.state().months.get(id) else panic("a month that has opened is never removed")
  is_for_pilot = member.role == Role.pilot.rank() or announcement.news is :schedule_changed
  section = if is_for_pilot { "months" } else { "planning" }
  link: Href = "{site_url}/{section}/{id}"
  (subject, body) = wording(announcement, month)
  address = smtp.Address.parse_international(member.name)
    else fail jobs.give_up(error.other("that isn't an address"))
  message = smtp.Mail {
    sender: smtp.Mailbox { name: "", address: mailer.sender },
    to: [smtp.Mailbox { name: "", address }],
    subject,
    text: "{body}\n\n{link}\n",
  }

  with mail.Transport = mailer.relay { jobs.require_sent(mail.try_send("", message)) }
}

fn wording(announcement: Announcement, month: Month) -> (Text, Text) {
  title = month_title(announcement.month)
  reminder = "Rank your trips by {month.deadline.label()}, {month.base.airport} time."
  match announcement.news {
    :opened => ("Bidding is open for {title}", reminder)
    :terms_changed => ("The deadline or the limits for {title} have changed", reminder)
    :awarded => ("The schedules for {title} are ready", "Bidding has closed.")
    :schedule_changed =>
      ("Your schedule for {title} has changed", "A planner has changed your trips.")
  }
}
