import ./bench { Bench, start }
import ./report { Update }

const day = 24h

test "several updates share one restart, which has the earliest of their deadlines" {
  var laptop = Bench()
  laptop.install("browser", :routine)
  laptop.report_after(0s)
  expect laptop.pending().due == start + 14 * day

  laptop.install("kernel", :critical)
  laptop.report_after(day)
  laptop.install("driver", :important)
  laptop.report_after(day)
  expect laptop.pending().due == start + 3 * day
  expect laptop.pending().updates.size == 3
}

test "an update that replaces another doesn't move the deadline" {
  var laptop = Bench()
  laptop.install("march", :critical)
  laptop.report_after(0s)
  laptop.report.updates = []
  laptop.install("april", :routine)
  laptop.report_after(day)
  expect laptop.pending().due == start + 2 * day
}

test "no restart is needed for an update that isn't installed, or was withdrawn" {
  var laptop = Bench()
  laptop.install("kernel", :critical)
  laptop.report_after(0s)
  laptop.report.updates = [Update { id: "driver", severity: :critical, installed_in_boot: none }]
  laptop.report_after(5m)
  expect laptop.tracker.pending is none
}

test "one restart clears every installed update, even if the laptop still lists them" {
  var laptop = Bench()
  laptop.install("kernel", :critical)
  laptop.report_after(0s)
  laptop.install("never reported", :critical)
  laptop.report.boot = "second"
  laptop.report_after(5m)
  expect laptop.tracker.pending is none
}

test "an update that's installed just after a restart gets a deadline of its own" {
  var laptop = Bench()
  laptop.install("kernel", :critical)
  laptop.report_after(0s)
  laptop.report.boot = "second"
  laptop.install("browser", :routine)
  laptop.report_after(day)
  expect laptop.pending().updates.map(update => update.id) == ["browser"]
  expect laptop.pending().due == start + 15 * day
}
