// How many wordings a summary may have once sides lock. None is ever removed.
pub const max_wordings = 50

// A history comes this many wordings at a time, so that a long one can't freeze the page.
pub const wordings_per_page = 3
