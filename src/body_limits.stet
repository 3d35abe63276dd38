// How many bytes a request's body may have.

pub const usual = 65_536

// This is for a batch of windows or a list of thresholds. It's also the server's own limit, and no
// route may take more, since src/turns.stet can only wait for a body that's within that.
pub const largest = 2_000_000
