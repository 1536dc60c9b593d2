// The days on which tests take place. Each is at 00:00 UTC, so `tuesday + 9h` is 09:00.
pub const day = 24h

pub const monday = Moment.from_seconds(1_803_859_200)  // 2027-03-01
pub const tuesday = monday + day
pub const wednesday = monday + 2 * day
pub const thursday = monday + 3 * day
pub const friday = monday + 4 * day
pub const sunday = monday + 6 * day
pub const next_tuesday = tuesday + 7 * day
pub const next_thursday = thursday + 7 * day

// A bench begins at this time, and a scene just after it.
pub const start = monday + 9h
