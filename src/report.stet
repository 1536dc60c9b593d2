// What a laptop says about itself. Each limit here is checked as the JSON is read.
import json { Json }
import time
import ./policy { Severity }

pub type Label = Text where 1 <= it.size <= 200
pub type Sequence = Int where it >= 1

// `boot` is any text that's different each time that the laptop starts. `updates` is the whole list
// of pending updates, and not just the new ones.
pub data Report {
  sequence: Sequence,
  boot: Label,
  local_time: LocalTime,
  battery: Battery,
  presenting: Bool,
  updates: Updates,
  answers: Answers = [],
}

pub Report is Json

// `installed_in_boot` is none until the update has been installed. Saying which boot that was in
// lets a list that's out of date, or arrives late, still show which updates a restart has cleared.
pub data Update { id: Label, severity: Severity, installed_in_boot: Label? }
pub type Updates = List<Update> where it.size <= 500, "can have at most 500 updates"

// What became of the prompt with this number. A prompt that has no answer counts as not displayed.
pub data Answer { prompt: Int, outcome: Outcome, at: Moment? = none }
  where (outcome is :booked) == (at is not none),
    "needs `at` if its outcome is booked, and only then"

pub type Outcome = not_displayed | displayed | deferred | booked

pub type Answers = List<Answer>
  where it.size <= 50 and is_one_each(it), "can have one answer for each prompt, and at most 50"

fn is_one_each(answers: [Answer]) -> Bool {
  answers.all(answer => answers.count(other => other.prompt == answer.prompt) == 1)
}

pub type Percent = Int where 0 <= it <= 100
pub data Battery { percent: Percent, plugged_in: Bool }

// Only the offset is used. Deadlines go by the server's clock, which an employee can't set.
pub data LocalTime { at: Moment, offset: time.Offset }

pub LocalTime is Shown {
  fn text(self) -> Text { time.Timestamp.of(@at).format_with_offset(@offset) }
}

pub LocalTime is FromText {
  misfit = "must be a time with its offset, such as 2027-03-01T10:00:00+01:00"

  fn read(text: Str) -> LocalTime? {
    (stamp, offset) = time.Timestamp.parse_zoned(text) catch _ { return none }
    LocalTime { at: stamp.moment(), offset }
  }
}

// The updates that are installed, and take effect at the next restart.
pub fn Report.awaiting_restart(self) -> List<Update> {
  @updates.filter(update => update.installed_in_boot == @boot)
}

pub fn Report.outcome_of(self, prompt: Int) -> Outcome {
  @answers.first_where(answer => answer.prompt == prompt)?.outcome else :not_displayed
}

// Returns the time that was booked in answer to the newest prompt.
pub fn Report.newest_booking(self) -> Moment? {
  @answers.filter(answer => answer.outcome is :booked).max_by(answer => answer.prompt)?.at
}

// The same, of the prompts after `settled`, up to and including `latest`.
pub fn Report.booking_between(self, settled: Int, latest: Int) -> Moment? {
  bookings =
    @answers.filter(answer => answer.outcome is :booked and settled < answer.prompt <= latest)
  newest = try bookings.max_by(answer => answer.prompt)
  newest.at
}
