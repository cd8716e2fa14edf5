// A gathering is saved and sent whole, so these keep it small.
pub const max_dates = 30
pub const max_guests = 100
