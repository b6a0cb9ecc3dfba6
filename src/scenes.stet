// The places where a declaration can match, win or lose, which `check` gives as its examples.
import ./zooms { Zoom }

// One feature, by its index, at one zoom.
pub data Scene { feature: Size, zoom: Zoom }
