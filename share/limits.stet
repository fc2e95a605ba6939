// What a maker is told about a pot that's too large for the kiln.

pub fn height_limit(tallest: Int) -> Text { "The kiln takes pots of up to {tallest} cm." }

pub fn area_limit(shelf_area: Int) -> Text { "A kiln shelf has {shelf_area} cm²." }

// The code of the refusal that has the page ask before it saves an edit.
pub const would_not_fit = "would_not_fit"
