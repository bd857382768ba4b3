// The charts that the page comes with.

// This draft has a flaw on purpose: a pause unlocks the door, whatever is in the drum.
pub const first_draft: Str = embed "washer.chart"
