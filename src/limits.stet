// What one account can pile up, so that it can't fill the server for everyone else. Each limit only
// stops something from being added, so whatever is already past one still opens.
pub const max_entries = 10_000
pub const max_rooms = 100
pub const max_houses_to_be_in = 100
