// A busy tab takes a waiting click before anything else. By then it may not have heard of another
// tab's save, or have shown what it has heard.
import browser

// Another tab's save reaches this one as a message, and until that's handled, even the storage
// reads as it did before. So this lets the waiting work go first, until several turns in a row
// have found none. A turn is allowed longer each time, so that it ends on the slowest computer.
pub fn clear() {
  var idle_turns = 0, allowance = 3ms
  while idle_turns < 8 {
    start = Clock.monotonic()
    await sleep(0s)
    if Clock.monotonic() - start <= allowance {
      idle_turns += 1
    } else {
      (idle_turns, allowance) = (0, allowance + 1ms)
    }
  }
}

// When the plan's latest change reached the screen. It's none while that's being drawn.
var shown_at: F64? = 0.0

// A hidden tab gets no frames, so the elements count as shown until there's a frame to wait for.
pub action note_change() {
  restart if running

  @shown_at = none
  await next_draw()
  @shown_at = window.performance.now()
  _ = await Window.next_frame()
  @shown_at = none
  await sleep(0s)
  @shown_at = window.performance.now()
}

// A frame that's overdue is part of the backlog.
pub fn was_shown_before(click: PointerEvent) -> Bool {
  await clear()
  @shown_at is some(time) and time <= click.time_stamp
}
