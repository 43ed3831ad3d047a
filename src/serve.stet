// Cooks an order, shows its frames as they're reached, and then prints the report.
import ./frame { Frame }
import ./kitchen { Kitchen, Steps }
import ./output { Output }
import ./paint
import ./report { Order }
import ./switches { Switches }
import ./window { Window }

// How many steps there are from one frame to the next.
pub type Interval = Int where 1 <= it <= kitchen.most_steps

// A signal is only noticed between batches of steps, each of which takes a few milliseconds.
const batch_steps = 1000

// With an interval, there's a frame after every Nth step and after the last. The cook stops at the
// first frame that can't be written.
pub fn cook_and_show(order: Order, switches: Switches, steps: Steps, interval: Interval?) {
  frame_count = if interval is some(each) { steps.ceil_div(each) } else { 0 }
  stride = interval else steps

  // Nothing has to be put back until there's something to show, so a signal just ends this part.
  var cooking = Kitchen.new(order.wanted, switches, steps)
  cooking.cook_until(min(stride, steps))

  output.put_back_on_signal((edit out) => {
    for number in 1..=frame_count {
      cook_in_batches(edit cooking, min(number * stride, steps))
      show_frame(edit out, Frame.of(cooking, order.wanted))
    }

    out.end_animation()
    out.print(report.text(order, cooking.meal(), Window.current()))
  })
}

fn cook_in_batches(edit cooking: Kitchen, stop: Steps) {
  while cooking.step < stop {
    output.stop_if_signaled()
    cooking.cook_until(min((cooking.step + 1).round_up(batch_steps), stop))
  }
}

fn show_frame(edit out: Output, shown: Frame) {
  if out.has_colour {
    out.animate(paint.over_window(shown, Window.current()))
  } else {
    out.print(shown.plain_text())
  }
}
