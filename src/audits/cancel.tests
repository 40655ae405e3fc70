// When the cancel comes, for all of the audits.
import ../options { Options }
import ../timeline { Time }

pub fn time(options: Options) -> Time? { options.cancel_at.map(delay => Time(delay.micros())) }

pub fn has_come(options: Options, now: Time) -> Bool { time(options) is some(at) and at <= now }
