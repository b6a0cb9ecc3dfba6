// Zoom levels, from the whole world at 0 to a few meters at 22.

pub const max_zoom = 22

pub type Zoom = Int where 0 <= it <= max_zoom
