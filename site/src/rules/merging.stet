// A form may be open while another tab changes the same thing, so it saves only what she changed.

// `opened` is what the field began with, `typed` is what it has now, and `latest` is what the
// lesson has.
pub fn merged<T: Equal + Copy + Owned>(opened: T, typed: T, latest: T) -> T {
  if typed == opened { latest } else { typed }
}
