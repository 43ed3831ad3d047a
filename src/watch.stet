// Shows a cook's frames as they're reached.
import io
import ./frame { Frame }
import ./kitchen { Kitchen, Meal, Steps }
import ./picture { Shades }

// How many steps there are from one frame to the next.
pub type Interval = Int where 1 <= it <= kitchen.most_steps

// The cook stops at the first frame that can't be written.
pub fn cook(wanted: Shades, steps: Steps, interval: Interval) -> Meal {
  var cooking = Kitchen.new(wanted, steps)
  while cooking.step < steps {
    cooking.cook_until(next_stop(cooking, interval))
    print(Frame.of(cooking, wanted).plain_text())
  }

  cooking.meal()
}

fn next_stop(cooking: Kitchen, interval: Interval) -> Steps {
  min(cooking.step + interval, cooking.steps)
}

// This writes at once, and fails as writing the report does.
fn print(text: Str) { io.with_stdout(add => add(text)) }
