// How many wordings a summary may have once sides lock. Its readers are sent every one of them, and
// none is ever removed.
pub const max_wordings = 50
