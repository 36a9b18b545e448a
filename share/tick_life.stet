// How long a tick counts for. The page needs this too, for when it can't reach the server.
const lifetime = 12h

// A reading of the server's clock can be a minute or so behind the time that it gives a tick.
const clock_slack = 2m

// A tick from the future was dated by a clock that has since been set back, so it may be any age.
pub fn counts(made_at: Moment, now: Moment) -> Bool { -clock_slack <= now - made_at < lifetime }

const noon = Moment.epoch() + 12h
expect [-2m, 0s, 12h - 1ms].all(age => counts(noon, noon + age))
expect not [-3m, 12h, 120h].any(age => counts(noon, noon + age))
