// Timing for whatever moves.

pub type FrameClock { last_ms: F64 }

pub fn start() -> FrameClock { FrameClock { last_ms: await Window.next_frame() } }

// Waits for a frame, and returns the seconds since the one before. A hidden tab gets no frames, so
// a long gap counts as a short one.
pub fn FrameClock.next(edit self) -> F64 {
  now = await Window.next_frame()
  min(now - replace(edit @last_ms, now), 100.0) / 1000.0
}

pub fn prefers_stillness() -> Bool { Window.matches_media("(prefers-reduced-motion: reduce)") }
