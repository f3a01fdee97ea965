// How fast a room seats newcomers. Coming and going is the only news that others can make without
// waiting for me, and at this pace people and bots together make under 5 KB of it a second.
import rate_limit { Window, WindowLimit }

const pace = WindowLimit { n: 50, per: 1s }

pub const too_busy_message = "This room is too busy. Try again in a second."

pub type SeatingLimit { seated: Window = Window() }

pub fn SeatingLimit.new() -> SeatingLimit { SeatingLimit {} }

pub fn SeatingLimit.is_reached(self, now: MonotonicTime) -> Bool {
  @seated.remaining(pace, now) == 0
}

pub fn SeatingLimit.count_one(edit self, now: MonotonicTime) { _ = @seated.try_take(pace, now) }

// Whether nobody has been seated recently enough to count.
pub fn SeatingLimit.is_idle(self, now: MonotonicTime) -> Bool { @seated.is_idle(pace, now) }
