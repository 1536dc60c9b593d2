// Booking, on the web and on the laptop.
import json
import server/scenarios { Reply, day, kill, power_loss, start, wait }
import ../calendar { friday, sunday, wednesday }
import ./scenes { Office, set_up_office, with_server }

with scenarios

test "a booking outlasts a power failure, and can be cancelled" {
  with_server(() => {
    var office = set_up_office("ann")
    _ = office.report()
    expect office.book("2027-03-09T12:00:00Z").text_at("error") == "too_late"
    expect office.book("2027-03-01T18:00:00+01:00").status() == 200

    power_loss()
    start([])
    expect office.report().text_at("restart.booked_for") == "2027-03-01T17:00:00.000Z"
    wait(8h)
    expect office.report().text_at("prompt.level") == "booked_countdown"

    expect office.owner.delete("{office.path()}/booking").json_at("restart.booked_for") == "null"
    expect office.report().text_at("prompt.level") == "reminder"
  })
}

test "both ends of bookable can be booked just as they were sent" {
  with_server(() => {
    var office = set_up_office("ann")
    _ = office.report()
    for end in ["from", "until"] {
      at = office.owner.get(office.path()).text_at("restart.bookable.{end}")
      booked = office.book(at)
      expect booked.text_at("restart.booked_for") == at
    }
  })
}

test "the first time that's offered can still be booked once the owner has read it" {
  with_server(() => {
    var office = set_up_office("ann")
    _ = office.report()
    wait(3h)  // The warning period is over, so it doesn't set the first time.
    at = office.owner.get(office.path()).text_at("restart.bookable.from")

    wait(1m)
    booked = office.book(at)
    expect booked.status() == 200 and booked.text_at("restart.booked_for") == at
  })
}

test "a time that a silent laptop would drop on its return is refused" {
  with_server(() => {
    var office = set_up_office("ann")
    _ = office.report()
    wait(25h)
    refused = office.book_in(1h)
    expect refused.status() == 409 and refused.text_at("error") == "too_soon"
  })
}

// The laptop is open from 09:00 to 17:00, and just after its first report its owner books 08:00 the
// next day. This returns the reply to that.
fn Office.book_and_work(edit self, date: Moment) -> Reply {
  _ = @report_between(date + 9h, date + 9h)
  reply = @book("{date + day + 8h}")
  _ = @report_between(date + 9h + 5m, date + 17h)
  reply
}

test "the one renewal of the hours for booking stays used after a kill" {
  with_server(() => {
    var office = set_up_office("ann")
    _ = office.report()
    expect office.book_and_work(wednesday).status() == 200
    expect office.book_and_work(friday).status() == 200

    kill()
    start([])
    refused = office.book_and_work(sunday)
    expect refused.status() == 409 and refused.text_at("error") == "too_late"
  })
}

test "a laptop books a time in answer to a prompt, or is told why it can't" {
  with_server(() => {
    var office = set_up_office("ann")
    reminder = office.report()
    refused = office.answer(reminder, :booked, at: Clock.now() + 9 * day)
    expect refused.text_at("booking_refused") == "too_late"

    booked = office.answer(reminder, :booked, at: Clock.now() + day)
    expect booked.text_at("reason") == "booked" and booked.json_at("booking_refused") == "null"
  })
}

test "a laptop is told when a second choice at the same prompt isn't booked" {
  with_server(() => {
    var office = set_up_office("ann")
    reminder = office.report()
    (lunch, evening) = (Clock.now() + 3h, Clock.now() + 9h)
    booked_for = office.answer(reminder, :booked, at: lunch).text_at("restart.booked_for")

    // The first choice is sent again, as it would be if the reply were lost.
    expect office.answer(reminder, :booked, at: lunch).json_at("booking_refused") == "null"

    moved = office.answer(reminder, :booked, at: evening)
    expect moved.text_at("restart.booked_for") == booked_for
    expect moved.json_at("booking_refused") == `"outdated"`
  })
}

test "a laptop is told when its booking comes after a long absence, a restart or a cancellation" {
  (since, refusal) =
    each(("away", "outdated"), ("restarted", "no_restart_needed"), ("cancelled", "outdated"))
  with_server(() => {
    var office = set_up_office("ann")
    reminder = office.report()
    at = Clock.now() + 30h
    if since == "away" {
      wait(day)
    } else if since == "restarted" {
      office.next.boot = "second"
    } else {
      _ = office.answer(reminder, :booked, at)
      expect office.owner.delete("{office.path()}/booking").status() == 200
    }

    expect office.answer(reminder, :booked, at).json_at("booking_refused") == json.quote(refusal)
  })
}
