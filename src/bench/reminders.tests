// When reminders come.
import ../calendar { day, start }
import ./bench { Bench }

test "a reminder is offered until it's displayed, then once a day, and is free to put off" {
  var laptop = Bench()
  laptop.install("browser", :routine)
  laptop.run_for(1h, :not_displayed)
  expect laptop.showing() == :reminder

  laptop.run_for(day, :deferred)
  expect laptop.tracker.instruction() == :postpone(:reminded)
  laptop.report_after(30s)
  expect laptop.showing() == :reminder
  expect laptop.pending().deferrals_used == 0
}

// Sums of these fall on both sides of a day.
table Pause | time: Duration {
  blink     | 1s
  short     | 12h - 1s
  half      | 12h
  away      | 30h
}

// `installing` picks which update is still installing, if any is.
data Turn { pause: Pause, installing: u8?, is_displayed: Bool }

data Sent { at: Moment, is_installing: Bool }

// Says whether the history ends in a run of installing reports that began less than a day ago.
fn is_worth_waiting(history: [Sent], now: Moment) -> Bool {
  run_begins = (history.find_last_where(sent => not sent.is_installing) else -1) + 1
  history.get(run_begins) is some(first) and now - first.at < 24h
}

// Random days before a deadline. What each reply should be is worked out from the whole history of
// reports, with numbers of its own.
test "only a recent reminder or a recent install keeps a reminder away" (turns: List<Turn>) {
  var laptop = Bench(), history = List<Sent>(), reminded_at: Moment? = none
  for turn in turns {
    if laptop.now + turn.pause.time >= start + 14 * 24h { break }
    laptop.report.updates = []
    laptop.install("browser", :routine)
    if turn.installing is some(id) { laptop.begin_installing("{id}") }

    is_reminded = turn.is_displayed and laptop.showing() == :reminder
    if is_reminded { laptop.answer(:displayed) }
    laptop.report_after(turn.pause.time)
    history.push(Sent { at: laptop.now, is_installing: turn.installing is not none })
    if is_reminded { reminded_at = laptop.now }
    if turn.pause is :away { reminded_at = none }

    if is_worth_waiting(history, laptop.now) {
      expect laptop.tracker.instruction() == :postpone(:reminder_awaits_install)
    } else if reminded_at is some(at) and laptop.now - at < 24h {
      expect laptop.tracker.instruction() == :postpone(:reminded)
    } else {
      expect laptop.showing() == :reminder
    }
  }
}
