// Random weeks in a laptop's life. A witness sees only what the laptop said and what it was told,
// and checks the rules in NOTES.md with numbers of its own.
import ../policy { Severity }
import ../prompt { Level }
import ../report { Outcome }
import ../restart { Restart }
import ./bench { Bench }

table Stretch | time: Duration {
  moment      | 1m
  meeting     | 25m
  morning     | 3h
  night       | 15h
  day         | 24h
  weekend     | 63h
}

type Step =
  | work(Stretch, Outcome)
  | sleep(Stretch)
  | lock(Stretch)
  | present(Bool)
  | drain(Bool)
  | install(Severity)
  | begin_installing
  | finish_installing
  | unlist
  | reboot
  | defer
  | book(Stretch)
  | cancel
  | declare(is_for_it: Bool)
  | close_emergencies
  | hand_over

// `deferrals_used` is the owner's when it first became urgent for them, and leaves out one that was
// still running then.
data Urgent { since: Moment, deferrals_used: Int, first_booked_at: Moment? = none }

// The laptop goes back and forth between two people, and this is the one who doesn't have it. Their
// `urgent_from` is their `Urgent.deferrals_used`, if they've had it while it was urgent.
data Other { deferrals_used: Int = 0, deferred_until: Moment? = none, urgent_from: Int? = none }

// - `seen_at` is when the person last saw a prompt.
// - `asked_for` and `warned_for` are how long they've seen this request and a final warning, since
//   they last went a day without seeing anything.
// - `counted_for` is how long a countdown has been on without a break.
// - `unlisted_at` is when the laptop stopped listing any update that awaits a restart.
// - `installing_since` is when it began to list any as still installing, without a break.
// - `urgent` is what has happened since the laptop listed an emergency's update.
data Witness {
  laptop: Bench,
  back_at: Moment,
  seen_at: Moment,
  agreed_to: Moment? = none,
  asked_for: Duration = 0s,
  warned_for: Duration = 0s,
  counted_for: Duration = 0s,
  unlisted_at: Moment? = none,
  installing_since: Moment? = none,
  urgent: Urgent? = none,
  is_anns: Bool = true,
  other: Other = Other {},
}

fn Witness.deferrals_used(self) -> Int { @laptop.tracker.pending?.deferrals_used else 0 }

fn Witness.send_report(edit self, gap: Duration) {
  @laptop.report_after(gap)
  is_installing = @laptop.report.updates.any(update => update.installed_in_boot is none)
  @installing_since = if is_installing { @installing_since else @laptop.now } else { none }
}

fn Witness.is_mid_install(self) -> Bool {
  @installing_since is some(since) and @laptop.now - since < 24h
}

fn Witness.report(edit self, gap: Duration, outcome: Outcome) {
  (shown, used) = (@laptop.showing(), @deferrals_used())
  pending = copy @laptop.tracker.pending
  chosen: Moment? = if outcome is :booked { @laptop.now + 3h } else { none }
  @laptop.answer(outcome, chosen)
  @send_report(gap)

  is_listed = @laptop.report.updates.any(update => update.installed_in_boot == @laptop.report.boot)
  @unlisted_at = if is_listed { none } else { @unlisted_at else @laptop.now }
  if pending is some(was) { @check_carries_on(was) }
  if @urgent is none and is_listed and @laptop.emergencies.any(open => open.update == "an update") {
    was_deferred = pending?.deferred_until is some(until) and @laptop.now < until
    @urgent = Urgent {
      since: @laptop.now,
      deferrals_used: if was_deferred { used - 1 } else { used },
    }
  }

  @check_urgency()

  is_blocked = not is_listed or @laptop.report.presenting or @laptop.report.battery.percent < 20
  is_held = @is_mid_install() and (shown == :countdown or shown == :booked_countdown)
  is_free = not is_blocked and not is_held
  is_seen = is_free and gap <= 1m and outcome is not :not_displayed
  is_counted =
    (shown == :countdown and is_seen) or (shown == :booked_countdown and is_free and gap <= 1m)
  if chosen is not none and @laptop.tracker.pending?.booked_for == chosen { @agreed_to = chosen }
  if shown == :request and is_seen { @asked_for += gap }
  if shown == :final_warning and is_seen { @warned_for += gap }
  @counted_for = if is_counted { @counted_for + gap } else { 0s }
  if gap >= 24h { @back_at = @laptop.now }
  if @laptop.now - @seen_at >= 24h {
    @asked_for = 0s
    @warned_for = 0s
  }

  if is_free and shown is not none and outcome is not :not_displayed { @seen_at = @laptop.now }

  if @deferrals_used() > used {
    expect shown == :request and outcome is not :not_displayed
    expect outcome is :deferred or @asked_for >= 1h
    @asked_for = 0s
  }

  if is_blocked {
    expect @laptop.tracker.instruction() is :nothing | :postpone(_)
  }

  if @laptop.tracker.instruction()
      is :postpone(:countdown_awaits_install | :reminder_awaits_install) {
    expect @is_mid_install()
  }

  if @laptop.showing() is some(level) { @check_prompt(level) }
  if @laptop.tracker.instruction() is :restart {
    expect @counted_for >= 10m and not @is_mid_install()
    @reboot()
  }
}

fn Witness.check_carries_on(edit self, was: Restart) {
  is_withdrawn = @unlisted_at is some(at) and @laptop.now - at >= 24h
  expect (@laptop.tracker.instruction() is :nothing) == is_withdrawn
  if is_withdrawn { @forget_restart() }
  if @laptop.tracker.pending is some(next) {
    expect next.due <= was.due and next.deferrals_used >= was.deferrals_used
  }
}

fn Witness.deferrals_allowed(self) -> Int {
  if @urgent is some(urgent) { min(urgent.deferrals_used + 1, 3) } else { 3 }
}

fn Witness.check_urgency(edit self) {
  restart = @laptop.tracker.pending else return
  expect restart.urgency?.since == @urgent?.since
  expect restart.deferrals_left() == @deferrals_allowed() - restart.deferrals_used

  edit urgent = @urgent else return
  expect restart.due <= urgent.since
  if restart.booked_for is some(at) {
    first = urgent.first_booked_at else @laptop.now
    urgent.first_booked_at = first
    expect at <= first + 10h
  }
}

fn Witness.check_prompt(self, level: Level) {
  if level is :countdown | :booked_countdown {
    expect @laptop.now - @back_at >= 2h and not @is_mid_install()
  }

  if level is :countdown {
    expect @warned_for >= 2h and @deferrals_used() == @deferrals_allowed()
  }

  if level is :booked_countdown {
    expect @agreed_to is some(at) and at <= @laptop.now <= at + 30m + min(@counted_for, 10m)
  }
}

fn Witness.reboot(edit self) {
  @laptop.report.boot = "{@laptop.now}"
  @send_report(1m)
  expect @laptop.tracker.instruction() is :nothing
  @agreed_to = none
  @warned_for = 0s
  @forget_restart()
}

fn Witness.forget_restart(edit self) {
  @urgent = none
  @other = Other {}
}

// The new owner has agreed to nothing and seen nothing, and has only their own deferrals.
fn Witness.hand_over(edit self) {
  was = copy @laptop.tracker.pending
  (from, to) = if @is_anns { ("ann", "bob") } else { ("bob", "ann") }
  @laptop.tracker.hand_over(from, to, @laptop.now)
  @is_anns = not @is_anns
  @agreed_to = none
  @asked_for = 0s
  @warned_for = 0s
  @counted_for = 0s

  leaver = Other {
    deferrals_used: was?.deferrals_used else 0,
    deferred_until: was?.deferred_until,
    urgent_from: @urgent?.deferrals_used,
  }

  owner = replace(edit @other, leaver)
  expect @laptop.tracker.pending?.due == was?.due and @deferrals_used() == owner.deferrals_used
  expect @laptop.tracker.pending?.deferred_until == owner.deferred_until
  if edit @urgent is some(urgent) {
    is_deferred = owner.deferred_until is some(until) and @laptop.now < until
    finished = if is_deferred { owner.deferrals_used - 1 } else { owner.deferrals_used }
    urgent.deferrals_used = owner.urgent_from else finished
  }

  @check_urgency()
}

// The owner's requests may be refused, which deferrals.tests and bookings.tests cover.
fn Witness.take_step(edit self, step: Step) {
  match step {
    :work(stretch, outcome) => for _ in 0..min(stretch.time, 8h) / 1m { @report(1m, outcome) }
    :sleep(stretch) => @report(stretch.time, :not_displayed)
    :lock(stretch) => for _ in 0..6 { @report(stretch.time / 6, :not_displayed) }
    :present(is_on) => @laptop.report.presenting = is_on
    :drain(is_low) => @laptop.report.battery.percent = if is_low { 5 } else { 80 }
    :install(severity) => if @laptop.report.updates.size < 500 {
      @laptop.install("an update", severity)
    }
    :begin_installing => if @laptop.report.updates.size < 500 {
      @laptop.begin_installing("an update")
    }
    :finish_installing => @laptop.finish_installing()
    :unlist => @laptop.report.updates = []
    :reboot => @reboot()
    :defer => @laptop.tracker.defer(@laptop.now) catch _ {}
    :book(stretch) => {
      @laptop.book_in(stretch.time) catch _ { return }
      @agreed_to = @laptop.now + stretch.time
      @check_urgency()
    }
    :cancel => {
      @laptop.tracker.cancel_booking() catch _ { return }
      @agreed_to = none
    }
    :declare(is_for_it) => @laptop.declare(if is_for_it { "an update" } else { "another" })
    :close_emergencies => @laptop.emergencies = []
    :hand_over => @hand_over()
  }
}

// Random steps seldom get far up the ladder, so a journey begins some way along this one.
const climb: List<Step> = [
  :install(:critical),
  :sleep(:moment),
  :sleep(:weekend),
  :work(:night, :deferred),
  :work(:morning, :deferred),
  :work(:morning, :displayed),
  :work(:meeting, :displayed),
]

type Head = Int where 2 <= it <= 7

test "no journey breaks a rule, and each can still end in a restart" (
  head: Head,
  steps: List<Step>,
) {
  set_time_limit(120s)
  laptop = Bench()
  var witness = Witness { laptop, back_at: laptop.now, seen_at: laptop.now }
  for step in climb[..head] { witness.take_step(step) }
  for step in steps { witness.take_step(step) }

  // Someone who then sits there and ignores everything is restarted within four days.
  for step in [Step.present(false), :drain(false), :install(:critical)] { witness.take_step(step) }
  (boot, began) = (copy witness.laptop.report.boot, witness.laptop.now)
  while witness.laptop.report.boot == boot {
    expect witness.laptop.now - began < 4 * 24h
    witness.report(1m, :displayed)
  }
}
