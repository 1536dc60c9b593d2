// The one restart that a laptop needs, however many updates are waiting for it.
import server/store
import ./emergency { Emergency, Message }
import ./policy
import ./prompt { Level, Prompt }
import ./report { Label, Report, Update }

pub type Deferrals = Int where 0 <= it <= policy.max_deferrals

// Why an employee can't have what they asked for.
pub table Refusal   | message: Literal {
  no_restart_needed | "This laptop doesn't need a restart."
  not_overdue       | "The restart isn't due yet, so there's nothing to defer."
  already_deferred  | "The last deferral hasn't ended yet."
  no_deferrals_left | "There are no deferrals left."
  already_booked    | "The restart is booked. Move or cancel the booking instead."
  not_booked        | "The restart isn't booked."
  too_soon          | "That time has passed, or is within the warning period after the laptop's return."
  too_late          | "That time is too long after the deadline."
  outdated          | "That prompt can't be answered any more."
  restarting        | "The laptop has already been told to restart."
}

// What an emergency has made of a restart.
// - It has its own copy of the `update` and the `message`, since it outlasts the emergency.
// - `max_deferrals` counts those that were used before `since` too.
// - `urgent_hours_from` is when the 10 hours for booking began, which is with the first booking
//   that stood while the restart was urgent. Nothing renews them.
pub data Urgency {
  update: Label,
  message: Message,
  since: Moment,
  max_deferrals: Deferrals,
  urgent_hours_from: Moment? = none,
}

pub Urgency is store.Row { urgent_hours_from as "first_booked_at" }

// The deferrals that someone had used when they handed the laptop on. `until` is the end of the
// latest, and `is_all` says that they had none left.
pub data Spent { count: Deferrals, until: Moment, is_all: Bool } where count > 0

// - The laptop is overdue from `due` on.
// - While `updates` is empty, `unlisted_since` is when it became so.
// - `prompt` is the one that's open. It's sent with every reply until it closes, so nothing is lost
//   with a reply.
// - The deferrals are the present owner's, and `spent_by` has earlier owners'.
// - `booking_hours_from` is when the first booking was made since the 24 hours for booking were
//   last renewed, by a long absence or a handover. It's none if there has been no booking since.
// - `has_used_renewal` says that a long absence has renewed this owner's hours since the restart
//   became due.
pub data Restart {
  updates: List<Update>,
  due: Moment,
  reminded_at: Moment? = none,
  deferrals_used: Deferrals = 0,
  deferred_until: Moment? = none,
  booked_for: Moment? = none,
  booking_hours_from: Moment? = none,
  prompt: Prompt? = none,
  unlisted_since: Moment? = none,
  urgency: Urgency? = none,
  spent_by: Map<Text, Spent> = Map(),
  has_used_renewal: Bool = false,
}

pub Restart is store.Row { booking_hours_from as "first_booked_at" }

// Returns the earliest deadline that any of these updates would get if it were new.
fn deadline_for(updates: [Update], now: Moment) -> Moment? {
  most_urgent = try updates.min_by(update => update.severity.grace)
  now + most_urgent.severity.grace
}

// Returns the restart that's needed, given the latest list of updates that await one. The deadline
// can only come closer, so a steady stream of updates that replace each other doesn't put it off.
pub fn fold_in(take pending: Restart?, take updates: List<Update>, now: Moment) -> Restart? {
  if deadline_for(updates, now) is some(deadline) {
    was = pending else return Restart { updates, due: deadline }
    return Restart { ..was, updates, due: min(was.due, deadline), unlisted_since: none }
  }

  was = try pending
  since = min(was.unlisted_since else now, now)  // The server's clock may have been set back.
  Restart { ..was, updates, unlisted_since: since }
}

// Says whether this report ends a whole day of listing no update that awaits the restart.
pub fn Restart.is_called_off(self, report: Report, now: Moment) -> Bool {
  since = @unlisted_since else return false
  now - since >= policy.time_to_relist and report.awaiting_restart().is_empty()
}

// Makes the restart urgent if one of these emergencies is for an update that awaits it. That
// happens only once, so that a run of emergencies can't take away the last deferral.
pub fn Restart.heed_emergencies(edit self, emergencies: [Emergency], now: Moment) {
  if @urgency is not none { return }
  cause = emergency.first_for(emergencies, @updates) else return

  max_deferrals = @urgent_max_deferrals(now)
  @urgency = Urgency { update: cause.update, message: cause.message, since: now, max_deferrals }
  @due = min(@due, now)
}

fn Restart.urgent_max_deferrals(self, now: Moment) -> Int {
  finished = if @is_deferred(now) { @deferrals_used - 1 } else { @deferrals_used }
  min(finished + policy.urgent_deferrals, policy.max_deferrals)
}

// Nothing that one owner saw, chose or spent counts for the next. Their deferrals are remembered,
// or handing an urgent restart there and back would give them another.
pub fn Restart.hand_over(edit self, from: Str, to: Str, now: Moment) {
  @drop_booking()
  @booking_hours_from = none
  @has_used_renewal = false
  if @deferred_until is some(until) {
    @spent_by[from] = Spent { count: @deferrals_used, until, is_all: @deferrals_left() == 0 }
  }

  spent = @spent_by.get(to)
  @deferrals_used = spent?.count else 0
  @deferred_until = spent?.until

  allowed = if spent?.is_all == true { @deferrals_used } else { @urgent_max_deferrals(now) }
  if edit @urgency is some(urgency) { urgency.max_deferrals = allowed }
}

pub fn Restart.deferrals_left(self) -> Int {
  (@urgency?.max_deferrals else policy.max_deferrals) - @deferrals_used
}

pub fn Restart.is_deferred(self, now: Moment) -> Bool {
  @deferred_until is some(until) and now < until
}

// A deferral is refused if it would buy nothing, so a second click doesn't waste one.
pub fn Restart.deferral_refusal(self, now: Moment) -> Refusal? {
  if @booked_for is not none { return :already_booked }
  if now < @due { return :not_overdue }
  if @is_deferred(now) { return :already_deferred }
  if @deferrals_left() == 0 { return :no_deferrals_left }
  none
}

// This closes the open prompt, so that it can't use up another one.
pub fn Restart.spend_deferral(edit self, now: Moment) {
  require @deferrals_left() > 0

  @deferrals_used += 1
  @deferred_until = now + policy.deferral_length
  @prompt = none
}

// Returns the latest time that can be booked. That's 24 hours after the deadline, or after the
// first booking since those hours were renewed if that's later. If the restart is urgent, it's also
// within the 10 hours that are never renewed. Hours that no booking has begun count from now.
// Moving a booking changes neither limit, so it can't put the restart off for ever.
pub fn Restart.latest_booking(self, now: Moment) -> Moment {
  usual = max(@due, @booking_hours_from else now) + policy.booking_allowance
  urgency = @urgency else return usual
  min(usual, (urgency.urgent_hours_from else now) + policy.urgent_booking_allowance)
}

pub fn Restart.booking_refusal(self, at: Moment, earliest: Moment, now: Moment) -> Refusal? {
  if at < earliest { return :too_soon }
  if at > @latest_booking(now) { return :too_late }
  none
}

pub fn Restart.book(edit self, at: Moment, now: Moment) {
  @booked_for = at
  @booking_hours_from = @booking_hours_from else now
  @prompt = none
  @note_urgent_booking(now)
}

// Begins an urgent restart's 10 hours, if it's booked and they haven't begun. So a booking from
// before it became urgent counts as made now.
pub fn Restart.note_urgent_booking(edit self, now: Moment) {
  edit urgency = @urgency else return
  if @booked_for is not none {
    urgency.urgent_hours_from = urgency.urgent_hours_from else now
  }
}

// Prompts start again without waiting a day, so the person finds out that there's no booking now.
pub fn Restart.drop_booking(edit self) {
  @booked_for = none
  @reminded_at = none
  @prompt = none
}

// Drops a booking that was missed, or that a more urgent update, an emergency or a change of clock
// has put out of bounds. It's never moved, since the person didn't agree to another time.
pub fn Restart.review_booking(edit self, now: Moment) {
  at = @booked_for else return
  is_under_way = @prompt is some(prompt) and prompt.elapsed > 0s
  is_missed = now - at > policy.booking_window and not is_under_way
  if is_missed or at > @latest_booking(now) { @drop_booking() }
}

// If the open prompt has gone unseen for too long by the end of `gap`, a request or a final warning
// goes back to its start, and a countdown is closed, so that a new final warning opens.
pub fn Restart.rewind_if_forgotten(edit self, gap: Duration) {
  edit prompt = @prompt else return
  if prompt.unseen_for + gap < policy.time_to_forget { return }

  match prompt.level {
    :request | :final_warning => prompt = Prompt { ..prompt, is_running: false, elapsed: 0s }
    :countdown => @prompt = none
    :reminder | :booked_countdown => {}
  }
}

// Acts on what became of the open prompt in the `gap` since the last report. `is_free` is false if
// the person couldn't have restarted just now.
pub fn Restart.follow_prompt(edit self, report: Report, is_free: Bool, gap: Duration, now: Moment) {
  edit prompt = @prompt else return
  outcome = report.outcome_of(prompt.number)
  is_displayed = outcome is not :not_displayed

  // Someone who booked a time has agreed already, and may well have left the screen locked.
  prompt.run_clock(is_free and (is_displayed or prompt.level is :booked_countdown), gap)

  match prompt.level {
    :reminder => if is_displayed {
      @reminded_at = now
      @prompt = none
    }
    :request => if is_displayed and (outcome is :deferred or prompt.has_run_out()) {
      @spend_deferral(now)
    }
    // One that has run out stays open while an install holds its countdown back.
    :final_warning => if prompt.has_run_out() { prompt.is_running = false }
    :countdown => {}
    :booked_countdown => if outcome is :deferred { @drop_booking() }
  }
}

// A long absence does three things. It closes the prompt, so that the warning period starts again.
// It may renew the hours for booking. And it drops a booking that's past or would cut into that
// warning period. The deferrals stay, since the owner may have spent one in the meantime.
pub fn Restart.return_from_absence(edit self, now: Moment) {
  @prompt = none
  @reminded_at = none
  @renew_booking_hours(now)
  if @booked_for is some(at) and at - now < policy.warning_period { @drop_booking() }
}

// Lets the next booking begin the 24 hours again. Once the restart is due, this works only once, or
// someone who's often away could book for ever. An urgent restart is due even if the server's clock
// has been set back.
fn Restart.renew_booking_hours(edit self, now: Moment) {
  if @booking_hours_from is none { return }
  if now >= @due or @urgency is not none {
    if @has_used_renewal { return }
    @has_used_renewal = true
  }

  @booking_hours_from = none
}

// Takes a deferral, or hours for booking, that seem to have begun in the future as begun now. The
// owner acts between reports, so the laptop needn't have seen the server's clock go back. An urgent
// restart stays overdue.
pub fn Restart.allow_for_clock_set_back(edit self, now: Moment) {
  @deferred_until = @deferred_until.map(until => min(until, now + policy.deferral_length))
  @booking_hours_from = @booking_hours_from.map(at => min(at, now))

  edit urgency = @urgency else return
  urgency.urgent_hours_from = urgency.urgent_hours_from.map(at => min(at, now))
  @due = min(@due, now)
}

// What a restart calls for, whatever state its laptop is in: a prompt, or quiet for some reason.
pub type Stage = needs(Level) | booked | deferred | reminded

pub fn Restart.stage(self, now: Moment) -> Stage {
  if @booked_for is some(at) {
    return if now >= at { :needs(:booked_countdown) } else { :booked }
  }

  if @is_deferred(now) { return :deferred }

  if now < @due {
    was_reminded = @reminded_at is some(at) and now - at < policy.reminder_interval
    return if was_reminded { :reminded } else { :needs(:reminder) }
  }

  if @deferrals_left() > 0 { return :needs(:request) }
  :needs(if @is_warned() { :countdown } else { :final_warning })
}

fn Restart.is_warned(self) -> Bool {
  prompt = @prompt else return false
  prompt.level is :countdown or (prompt.level is :final_warning and prompt.has_run_out())
}

// An install can put time between a final warning and its countdown, in which nothing is seen.
pub fn Restart.next_prompt(self, number: Int, level: Level) -> Prompt {
  unseen_for = if level is :countdown and @prompt is some(warning) {
    warning.unseen_for
  } else {
    0s
  }

  Prompt { number, level, unseen_for }
}
