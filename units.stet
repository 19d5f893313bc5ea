// The quantities that the package works in.

// A temperature in tenths of a degree, so 185 is 18.5°. Any scale will do, if the probe, the
// settings and the profile all use it. Keeping to 32 bits means that no difference can overflow.
pub type Tenths = Int where -(1 << 31) <= it < 1 << 31

// A length of time that isn't negative.
pub type Span = Duration where it >= 0s

// A distance between two temperatures, in tenths of a degree.
pub type Margin = Int where 0 <= it < 1 << 31
