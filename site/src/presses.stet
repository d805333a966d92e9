// Tells a press of its own from the rest of a double click or double tap.

// A browser needn't count taps as it does clicks, so a tap that's this close to the last one is
// taken for the rest of it. These are about the limits that Chromium goes by.
const double_tap_milliseconds = 400.0
const double_tap_pixels = 20.0

data Tap { time: F64, x: F64, y: F64 }

var last_tap: Tap? = none

// A handler asks this just once, before it gives an order.
pub fn is_separate(press: PointerEvent) -> Bool {
  claim if press.click_count > 1 { not result }
  claim if press.click_count <= 1 and not press.touch { result }

  if press.touch {
    tap = Tap { time: press.time_stamp, x: press.client_x, y: press.client_y }
    if replace(edit @last_tap, tap) is some(last) and tap.repeats(last) { return false }
  }

  press.click_count <= 1
}

fn Tap.repeats(self, last: Tap) -> Bool {
  distance = max((@x - last.x).abs(), (@y - last.y).abs())
  @time - last.time < double_tap_milliseconds and distance < double_tap_pixels
}
