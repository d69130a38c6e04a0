import ./times { Period, Time }

pub fn time_of(text: Str) -> Time { Time.read(text) else panic("a test's time is valid") }
pub fn period_of(text: Str) -> Period { Period.read(text) else panic("a test's period is valid") }
