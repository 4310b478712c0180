// A busy tab takes a waiting click before anything else. By then it may not have heard of another
// tab's save, or have shown what it has heard.
import browser

// The browser doesn't say whether work is waiting, so `catch_up` gives up its turn and times how
// soon it gets the next. These two are margins and not exact figures. Raising the first or lowering
// the second makes every save more cautious, and slower.
//
// The browser chooses among several queues, so one quick turn doesn't show that they're all empty.
const idle_turns_needed = 8

// A turn with nothing else to do is far quicker than this, and working out a change is slower.
const longest_idle_turn = 3ms

// Another tab's save reaches this one as a message, and until that's handled, even the storage
// reads as it did before. So this lets the waiting work go first, until several turns in a row
// have found none. A turn is allowed longer each time, so that it ends on the slowest computer.
pub fn catch_up() {
  var idle_turns = 0, allowance = longest_idle_turn
  while idle_turns < idle_turns_needed {
    start = Clock.monotonic()
    await sleep(0s)
    if Clock.monotonic() - start <= allowance {
      idle_turns += 1
    } else {
      (idle_turns, allowance) = (0, allowance + 1ms)
    }
  }
}

// How far the plan's latest change has got on its way to the screen. The elements are updated
// first, and the browser paints them at its next frame. A hidden tab gets no frames, so the change
// counts as shown once it's `updated`, until there's a frame to wait for.
type Progress = updating | updated(at: F64) | painting | painted(at: F64)

var progress = Progress.painted(0.0)

pub action note_change() {
  restart if running

  @progress = :updating
  await next_draw()
  @progress = :updated(window.performance.now())

  // A frame is announced just before it's painted, so the painting is over by the next turn.
  _ = await Window.next_frame()
  @progress = :painting
  await sleep(0s)
  @progress = :painted(window.performance.now())
}

// A frame that's overdue is part of the backlog.
pub fn was_shown_before(click: PointerEvent) -> Bool {
  await catch_up()
  match @progress {
    :updating | :painting => false
    :updated(time) | :painted(time) => time <= click.time_stamp
  }
}
