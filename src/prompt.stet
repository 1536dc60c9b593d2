// Something that a laptop is asked to show, and how long the person has really had it in front of
// them.
import ./policy

// The first four go from the quietest to the most insistent. `lasts` is how long the person gets.
pub table Level    | lasts: Duration {
  reminder         | 0s
  request          | policy.time_to_answer
  final_warning    | policy.warning_period
  countdown        | policy.countdown_length
  booked_countdown | policy.countdown_length
}

pub fn Level.is_countdown(self) -> Bool { self is :countdown | :booked_countdown }

// `is_running` says whether the person could see the prompt at the laptop's last report. `elapsed`
// adds up the time between such reports. `unseen_for` is the time from the latest of them, or else
// from the prompt's opening, to the last report. A countdown carries on its final warning's.
pub data Prompt {
  number: Int,
  level: Level,
  is_running: Bool = false,
  elapsed: Duration = 0s,
  unseen_for: Duration = 0s,
}

// `gap` is the time since the last report. It counts only if the prompt was seen at both ends, and
// it's too short for the laptop to have slept for long. Any other gap pauses a prompt, but puts a
// countdown back to its start, since the person needs those minutes in one piece to save their
// work.
pub fn Prompt.run_clock(edit self, is_seen: Bool, gap: Duration) {
  longest = if @level.is_countdown() { policy.longest_countdown_gap } else { policy.longest_gap }
  if @is_running and is_seen and gap <= longest {
    @elapsed += gap
  } else if @level.is_countdown() {
    @elapsed = 0s
  }

  @is_running = is_seen
  @unseen_for = if is_seen { 0s } else { @unseen_for + gap }
}

pub fn Prompt.has_run_out(self) -> Bool { @elapsed >= @level.lasts }

pub fn Prompt.is_finished_countdown(self) -> Bool { @level.is_countdown() and @has_run_out() }
