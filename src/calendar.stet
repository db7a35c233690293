import time { Date }
import server/backend { ServerZone }

// The date at the charity, whose time zone is the server's.
pub fn today(now: Moment, zone: ServerZone) -> Date { zone.to_local(now).date }
