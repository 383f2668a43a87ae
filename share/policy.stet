// The library's lending rules, which the server enforces and the page explains.

pub const usual_loan_days = 28
pub const max_loan_weeks = 12

// A draft can take a long time, and its comparison weeks come after it.
pub const max_days_ahead = 730

// This counts what she has out and what she has booked.
pub const max_open_loans = 40

// How long before its first day a booking can be collected, if a copy is free.
pub const max_days_early = 3

pub const max_requests = 10

// How far apart a request's earliest and latest first days can be.
pub const max_days_apart = 84
