// The colors that several parts of the picture share.

// Outlines, tags, and the dots of the way with the eyes open.
pub const ink = "#322b4d"

// The blindfold, the dots of the way with the eyes shut, and the warnings of the stairs.
pub const red = "#e5483d"

// The dock's outline and its tags.
pub const dock_green = "#12805a"
