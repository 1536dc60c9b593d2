// The company's policy. SPEC.md gives no numbers, so they are all here.

// `grace` is how long an update may wait for its restart before the laptop is overdue.
pub table Severity | grace: Duration {
  critical         | 2 * 24h
  important        | 7 * 24h
  routine          | 14 * 24h
}
