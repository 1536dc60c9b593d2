const sample = `{"sequence":1,"boot":"b1","local_time":"2027-03-01T10:00:00-05:30","presenting":false,"battery":{"percent":80,"plugged_in":false},"updates":[{"id":"u1","severity":"critical","installed_in_boot":"b1"},{"id":"u2","severity":"routine"}]}`

fn reads_with(part: Str, replacement: Str) -> Bool {
  expect sample.contains(part)
  json.try_decode<Report>(sample.replace(part, replacement)) is not none
}

test "a report is read" {
  report = json.decode<Report>(sample)
  expect report.local_time.offset == -330
  expect report.awaiting_restart().map(update => update.id) == ["u1"]
}

test "a report has to say whether it's presenting, and what its offset is" {
  expect reads_with("-05:30", "Z")
  expect not reads_with("-05:30", "")
  expect not reads_with(`"presenting":false,`, "")
  expect not reads_with(`"percent":80`, `"percent":101`)
}

test "a report can't answer one prompt twice" {
  answers =
    `"answers":[{"prompt":1,"outcome":"displayed"},{"prompt":2,"outcome":"deferred"}],"boot"`
  expect reads_with(`"boot"`, answers)
  expect not reads_with(`"boot"`, answers.replace("2", "1"))
}

test "an answer has a time only if it's a booking" {
  booking = `"answers":[{"prompt":1,"outcome":"booked","at":"2027-03-01T12:30:00Z"}],"boot"`
  expect reads_with(`"boot"`, booking)
  expect not reads_with(`"boot"`, booking.replace("booked", "deferred"))
  expect not reads_with(`"boot"`, `"answers":[{"prompt":1,"outcome":"booked"}],"boot"`)
}
