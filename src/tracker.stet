// All that the service knows about one laptop's restarts. Nothing here uses a port, so the time is
// always passed in.
import time
import server/store
import ./emergency { Emergency }
import ./policy
import ./promises {
  booking, deferrals_used, is_fair, keeps_what_was_reported, may_be_deferred, open_prompt,
  urgency_of,
}
import ./promises/bookings { booking_hours_from, has_used_renewal, is_within_limits }
import ./promises/deadlines
import ./promises/deferrals
import ./promises/emergencies
import ./promises/handovers
import ./promises/installs
import ./promises/prompts
import ./prompt { Level, Prompt }
import ./report { Battery, Label, Report }
import ./restart { Refusal, Restart, Stage, fold_in }

// How the laptop was when it last reported. `at` is by the server's clock. `installing_for` is the
// time since the first of an unbroken run of reports that list an update as still installing.
pub data Contact {
  at: Moment,
  boot: Label,
  offset: time.Offset,
  battery: Battery,
  is_presenting: Bool,
  is_installing: Bool,
  installing_for: Duration = 0s,
}

fn Contact.of(report: Report, now: Moment) -> Contact {
  Contact {
    at: now,
    boot: report.boot,
    offset: report.local_time.offset,
    battery: report.battery,
    is_presenting: report.presenting,
    is_installing: report.updates.any(update => update.installed_in_boot is none),
  }
}

// If the server's clock is set back to before a run of installing began, it counts from now.
fn Contact.followed_by(self, report: Report, now: Moment) -> Contact {
  var next = Contact.of(report, now)
  if @is_installing and next.is_installing {
    next.installing_for = max(@installing_for + (now - @at), 0s)
  }

  next
}

// Why a laptop that needs a restart should show nothing for now.
pub type Reason =
  | presenting
  | low_battery
  | no_installed_updates
  | countdown_awaits_install
  | reminder_awaits_install
  | booked
  | deferred
  | reminded

// What to do about a restart. `hold` keeps the open prompt for later, and `rest` needs none.
type Plan = ask(Level) | hold(Reason) | rest(Reason)

fn Contact.plan_for(self, restart: Restart) -> Plan {
  if @is_presenting { return :hold(:presenting) }
  if @battery.percent < policy.min_battery_percent and not @battery.plugged_in {
    return :hold(:low_battery)
  }

  if restart.updates.is_empty() { return :hold(:no_installed_updates) }
  plan_at(restart.stage(@at), @is_installing and @installing_for < policy.time_to_install)
}

// A countdown waits for an install so as not to cut it off, and a reminder waits so that one
// restart will do for all of the updates.
table plan_at(stage: Stage, waits_for_install: Bool) -> Plan {
  :needs(:countdown) or :needs(:booked_countdown) | true => :hold(:countdown_awaits_install)
  :needs(:reminder) or :reminded                  | true => :rest(:reminder_awaits_install)
  :needs(level)                                   | _    => :ask(level)
  :booked                                         | _    => :rest(:booked)
  :deferred                                       | _    => :rest(:deferred)
  :reminded                                       | _    => :rest(:reminded)
}

pub type Instruction = nothing | postpone(Reason) | show(Prompt) | restart

// - `pending` is none if no restart is needed.
// - `returned_at` is when the laptop's last long absence ended, or else when it first reported.
// - Prompts are numbered across restarts, so that a late answer can't be taken for a newer one's.
//   It's too late to book in answer to `settled_prompt`, or to any before it.
pub type Tracker {
  pub readonly last: Contact,
  pub readonly pending: Restart? = none,
  pub readonly returned_at: Moment,
  pub readonly latest_prompt: Int = 0,
  pub readonly settled_prompt: Int = 0,
}
  // As a plain claim, this would be tested on saved rows, which a new policy could then make
  // unreadable.
  claim every method {
    if is_fair(old self) { is_fair(self) }
  }

  claim every method { @returned_at == old @returned_at or @returned_at == @last.at }

pub Tracker is store.Row

// Makes a tracker that's ready to take a laptop's first report.
pub fn Tracker.new(first: Report, now: Moment) -> Tracker {
  claim is_fair(result)
  claim result.pending is none and result.returned_at == now and result.last.at == now
  claim result.last.installing_for == 0s

  Tracker { last: Contact.of(first, now), returned_at: now }
}

// If the server's clock was set back, there's no telling how long the laptop was away.
fn is_long_absence(gap: Duration) -> Bool { gap >= policy.long_absence or gap < 0s }

// Not even a booking starts a countdown within the warning period after a long absence. A laptop
// that's still away can't return any sooner than now.
pub fn Tracker.earliest_booking(self, now: Moment) -> Moment {
  notice = if now - @last.at >= policy.long_absence { policy.warning_period } else { 0s }
  max(now + notice, @returned_at + policy.warning_period)
}

// Says whether this report carries on with the pending restart. That ends at a new boot, or when
// it's called off.
pub fn Tracker.keeps_restart(self, report: Report, now: Moment) -> Bool {
  restart = @pending else return false
  report.boot == @last.boot and not restart.is_called_off(report, now)
}

// If the report has a booking that can't be made, this returns why. The rest of it still counts.
// `open_emergencies` has the oldest first. Each claim is spelled out in src/promises/, by subject.
pub fn Tracker.take_report(
  edit self,
  report: Report,
  open_emergencies: [Emergency],
  now: Moment,
) -> Refusal? {
  spec arrival = promises.arrival_of(old self, report, now)

  claim @last.at == now and @last.boot == report.boot and @last.is_presenting == report.presenting
  claim @returned_at == if arrival.is_back { now } else { old @returned_at }

  claim prompts.run_only_if_shown(self, @instruction())
  claim prompts.run_only_if_seen(arrival, self)
  claim prompts.count_only_real_time(arrival, self)
  claim if is_fair(old self) { prompts.count_time_unseen(arrival, self) }
  claim if is_fair(old self) { prompts.start_again_if_forgotten(arrival, self) }
  claim prompts.start_again_after_absence(arrival, self)
  claim prompts.warn_before_countdown(arrival, self)
  claim prompts.count_upward(arrival, self)
  claim prompts.reuse_no_number(arrival, self)
  claim prompts.wait_for_presentation(arrival, self, @instruction())
  claim prompts.wait_for_an_update(arrival, self, @instruction())
  claim prompts.wait_only_with_reason(self, @instruction())

  claim installs.are_timed(arrival, self)
  claim installs.hold_countdown_back(arrival, self, @instruction())

  claim deadlines.last_while_needed(arrival, self)
  claim deadlines.time_empty_lists(arrival, self)
  claim deadlines.cover_this_boots_updates(arrival, self)
  claim deadlines.start_afresh(arrival, self)
  claim deadlines.take_the_earliest(arrival, self)

  claim deferrals.need_a_displayed_request(arrival, self)
  claim if is_fair(old self) { deferrals.are_never_wasted(arrival, self) }
  claim deferrals.are_granted(arrival, self)
  claim deferrals.are_honored(arrival, self)
  claim deferrals.end_in_time(arrival, self)
  claim handovers.keep_earlier_owners(arrival, self)

  claim bookings.are_only_as_asked(arrival, self)
  claim bookings.are_made_or_refused(arrival, self, result)
  claim bookings.mislead_nobody(arrival, self, result)
  claim bookings.are_refused_fairly(arrival, self, result)
  claim bookings.are_dropped_fairly(arrival, self)
  claim bookings.come_in_time(arrival, self)
  claim bookings.count_the_renewal(arrival, self)
  claim bookings.start_their_hours(arrival, self, result)
  claim bookings.gain_time_only_once(arrival, self)

  claim emergencies.hurry_only_once(arrival, open_emergencies, self)
  claim emergencies.name_the_oldest(arrival, open_emergencies, self)
  claim emergencies.leave_one_deferral(arrival, self)
  claim emergencies.never_renew_hours(arrival, self)

  gap = now - @last.at
  is_back = is_long_absence(gap)
  if not @keeps_restart(report, now) { @pending = none }
  if is_back { @returned_at = now }
  if is_back or @pending is none { @settled_prompt = @latest_prompt }
  @last = @last.followed_by(report, now)

  var restart = fold_in(@pending.take(), report.awaiting_restart(), now) else {
    return if report.newest_booking() is none { none } else { :no_restart_needed }
  }

  // The time that has passed comes first. A prompt that's been forgotten then can't run out, and an
  // absence goes by whether the restart was due before this report made it urgent.
  if is_back { restart.return_from_absence(now) }
  restart.rewind_if_forgotten(gap)
  restart.allow_for_clock_set_back(now)

  // An emergency comes before the answers, so that its limits apply to them.
  restart.heed_emergencies(open_emergencies, now)

  // A new booking replaces the open prompt, which mustn't then cost a deferral. Otherwise, follow
  // the prompt before reviewing the booking, which isn't missed if its countdown is under way.
  if not @has_good_booking(report, restart) {
    restart.follow_prompt(report, is_free: @last.plan_for(restart) is not :hold(_), gap, now)
    restart.review_booking(now)
  }

  // These two come after the review, since they go by whether the earlier booking still stands.
  refusal = @take_booking(report, edit restart)
  restart.note_urgent_booking(now)

  // Any of the steps above can change which prompt is needed.
  @open_needed_prompt(edit restart)
  @pending = restart
  refusal
}

// Says whether `take_booking` will book a time.
fn Tracker.has_good_booking(self, report: Report, restart: Restart) -> Bool {
  at = report.booking_between(@settled_prompt, @latest_prompt) else return false
  restart.booking_refusal(at, @earliest_booking(@last.at), @last.at) is none
}

// Books the time that the report asks for, if it has one, or returns why it can't. A booking counts
// even if its prompt was closed while the person was choosing a time.
fn Tracker.take_booking(edit self, report: Report, edit restart: Restart) -> Refusal? {
  proved require @pending is none  // `take_report` has taken `restart` out of it.

  at = report.booking_between(@settled_prompt, @latest_prompt) else {
    // Any other booking is too old to act on, though it may be the one that stands, sent again.
    is_outdated = report.newest_booking() is some(asked) and restart.booked_for != asked
    return if is_outdated { :outdated } else { none }
  }

  now = @last.at
  if restart.booking_refusal(at, @earliest_booking(now), now) is some(refusal) { return refusal }
  restart.book(at, now)
  @settled_prompt = @latest_prompt
  none
}

fn Tracker.open_needed_prompt(edit self, edit restart: Restart) {
  proved require @pending is none

  match @last.plan_for(restart) {
    :hold(_) => {}
    :rest(_) => restart.prompt = none
    :ask(level) => if restart.prompt?.level != level {
      @latest_prompt += 1
      restart.prompt = restart.next_prompt(@latest_prompt, level)
    }
  }
}

// Returns what the laptop should do, given its last report.
pub fn Tracker.instruction(self) -> Instruction {
  claim (result is :nothing) == (@pending is none)
  claim if result is :show(shown) { open_prompt(self) == shown }

  restart = @pending else return :nothing
  match (@last.plan_for(restart), restart.prompt) {
    (:hold(reason), _) | (:rest(reason), none) => :postpone(reason)
    (_, some(prompt)) => if prompt.is_finished_countdown() { :restart } else { :show(prompt) }

    // The owner or a handover has closed the prompt, and only a report opens another.
    (:ask(level), none) => :postpone(if level is :booked_countdown { :booked } else { :reminded })
  }
}

// Spends a deferral because the owner asked to, and not in answer to a prompt.
pub fn Tracker.defer(edit self, now: Moment) {
  claim if fails { identical(self, old self) }
  claim succeeds == (old @pending is some(was) and may_be_deferred(was, now))
  claim if succeeds {
    deferrals_used(self) == deferrals_used(old self) + 1
      and @pending?.deferred_until == now + policy.deferral_length
      and open_prompt(self) is none
  }

  claim booking(self) == booking(old self)
    and booking_hours_from(self) == booking_hours_from(old self)
  claim urgency_of(self) == urgency_of(old self)
  claim @settled_prompt == old @settled_prompt and keeps_what_was_reported(old self, self)

  edit restart = @pending else fail Refusal.no_restart_needed
  if restart.deferral_refusal(now) is some(refusal) { fail refusal }
  restart.spend_deferral(now)
}

// Books the restart, or moves its booking. That's free, and stops any prompt or countdown.
pub fn Tracker.book(edit self, at: Moment, now: Moment) {
  claim if fails { identical(self, old self) }
  claim succeeds
    == (is_within_limits(at, old self, now) and (old self).instruction() is not :restart)
  claim if succeeds { booking(self) == at and open_prompt(self) is none }
  claim if succeeds {
    booking_hours_from(self) == (booking_hours_from(old self) else now)
  }

  claim if succeeds and urgency_of(old self) is some(was) {
    urgency_of(self)?.urgent_hours_from == (was.urgent_hours_from else now)
  }

  claim if succeeds { @settled_prompt == @latest_prompt }
  claim deferrals.are_unchanged(old self, self) and keeps_what_was_reported(old self, self)

  if @instruction() is :restart { fail Refusal.restarting }
  earliest = @earliest_booking(now)
  edit restart = @pending else fail Refusal.no_restart_needed
  if restart.booking_refusal(at, earliest, now) is some(refusal) { fail refusal }
  restart.book(at, now)
  @settled_prompt = @latest_prompt
}

pub fn Tracker.cancel_booking(edit self) {
  claim if fails { identical(self, old self) }
  claim succeeds == (booking(old self) is not none and (old self).instruction() is not :restart)
  claim if succeeds { booking(self) is none and open_prompt(self) is none }
  claim if succeeds { @settled_prompt == @latest_prompt }
  claim booking_hours_from(self) == booking_hours_from(old self)
  claim urgency_of(self) == urgency_of(old self)
  claim deferrals.are_unchanged(old self, self) and keeps_what_was_reported(old self, self)

  if @instruction() is :restart { fail Refusal.restarting }
  edit restart = @pending else fail Refusal.no_restart_needed
  if restart.booked_for is none { fail Refusal.not_booked }
  restart.drop_booking()
  @settled_prompt = @latest_prompt
}

// Passes the restart from one employee to another. `from` and `to` are their ids.
pub fn Tracker.hand_over(edit self, from: Str, to: Str, now: Moment) {
  // The deadline doesn't move, and an urgent restart stays so, with the same hours for booking.
  claim @pending?.due == old @pending?.due and @pending?.updates == old @pending?.updates
  claim urgency_of(self)?.update == urgency_of(old self)?.update
    and urgency_of(self)?.message == urgency_of(old self)?.message
    and urgency_of(self)?.since == urgency_of(old self)?.since
    and urgency_of(self)?.urgent_hours_from == urgency_of(old self)?.urgent_hours_from

  claim @last == old @last
    and @returned_at == old @returned_at
    and @latest_prompt == old @latest_prompt
  claim @pending?.unlisted_since == old @pending?.unlisted_since

  // The new owner isn't held to anything that the old one saw, chose or spent.
  claim booking(self) is none and booking_hours_from(self) is none and open_prompt(self) is none
  claim not has_used_renewal(self)
  claim @pending is none or @settled_prompt == @latest_prompt
  claim if from != to and old @pending is some(was) and @pending is some(next) {
    handovers.has_own_deferrals(to, was, next, now)
      and handovers.remembers_deferrals(from, was, next)
  }

  edit restart = @pending else return
  restart.hand_over(from, to, now)
  @settled_prompt = @latest_prompt
}
