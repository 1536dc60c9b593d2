// What an update that's still installing does to a countdown.
import ./bench { Bench, start, with_update }
import ./views { PromptView }

// Each of these is at 00:00.
const monday = start - 9h
const tuesday = monday + 24h
const wednesday = monday + 48h
const thursday = monday + 72h

// Expects a countdown with all of its time left, which then leads to a restart.
fn Bench.expect_whole_countdown(edit self) {
  began = @now
  expect @showing() is some(level) and level.is_countdown() and @seconds_left() == 600
  @ignore_prompts_until(began + 10m - 30s)
  expect @seconds_left() == 30
  @ignore_prompts_until(began + 10m)
  expect @tracker.instruction() is :restart
}

test "a countdown that ends during an install waits for it, and starts again" {
  var laptop = with_update(:critical)
  laptop.ignore_prompts_until(thursday + 2h)
  number = laptop.tracker.latest_prompt
  expect laptop.showing() == :countdown

  laptop.ignore_prompts_until(thursday + 2h + 10m - 30s)
  laptop.begin_installing("fw")
  laptop.ignore_prompts_until(thursday + 2h + 10m)
  expect laptop.tracker.instruction() == :postpone(:installing)

  laptop.ignore_prompts_until(thursday + 2h + 15m)
  laptop.finish_installing()
  laptop.ignore_prompts_until(thursday + 2h + 20m)
  expect laptop.directions().prompt == PromptView { number, level: :countdown, seconds_left: 600 }
  laptop.expect_whole_countdown()
  expect laptop.pending().updates.map(update => update.id) == ["k", "fw"]
}

test "requests and a final warning run during an install, but no countdown follows until it ends" {
  var laptop = with_update(:critical)
  laptop.ignore_prompts_until(wednesday + 8h - 5m)
  laptop.begin_installing("fw")
  laptop.ignore_prompts_until(wednesday + 9h)
  expect laptop.showing() == :request and laptop.seconds_left() == 3_600
  laptop.ignore_prompts_until(wednesday + 10h)
  expect laptop.tracker.instruction() == :postpone(:deferred)
  laptop.ignore_prompts_until(thursday)
  expect laptop.showing() == :final_warning and laptop.seconds_left() == 7_200

  for time in [2h, 3h - 5m] {
    laptop.ignore_prompts_until(thursday + time)
    expect laptop.tracker.instruction() == :postpone(:installing)
  }

  laptop.finish_installing()
  laptop.ignore_prompts_until(thursday + 3h)
  expect laptop.showing() == :countdown
  laptop.expect_whole_countdown()
}

// Its first report listed an install, which never finishes.
fn stuck_and_booked(at: Moment) -> Bench {
  var laptop = Bench()
  laptop.install("k", :critical)
  laptop.begin_installing("fw")
  laptop.report_after(0s)
  laptop.tracker.book(at, laptop.now)
  laptop
}

test "a booked countdown waits for a stuck install until its day is over" {
  booked = tuesday + 8h + 50m
  var laptop = stuck_and_booked(booked)
  laptop.ignore_prompts_until(booked - 5m)
  expect laptop.tracker.instruction() == :postpone(:booked)

  for silence in [5m, 10m - 1s] {
    laptop.report_after(silence)
    expect laptop.tracker.instruction() == :postpone(:installing)
    expect laptop.pending().booked_for == booked
  }

  laptop.report_after(1s)
  expect laptop.now == tuesday + 9h and laptop.showing() == :booked_countdown
  laptop.expect_whole_countdown()
}

test "a booking lapses if an install lasts through its half hour" {
  booked = monday + 17h + 30m
  var laptop = stuck_and_booked(booked)
  laptop.ignore_prompts_until(booked + 30m)
  expect laptop.tracker.instruction() == :postpone(:installing)
    and laptop.pending().booked_for == booked
  laptop.ignore_prompts_until(booked + 35m)
  expect laptop.pending().booked_for is none and laptop.tracker.latest_prompt == 0
}
