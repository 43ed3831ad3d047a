// What's printed when the pancake is done.
import ./draw
import ./grid { side }
import ./heat
import ./kitchen { Meal }
import ./pancake
import ./picture { Shades }
import ./window { Window }

pub data Order { title: Text, wanted: Shades }

pub const gap = "  "

pub fn text(order: Order, meal: Meal, window: Window) -> Text {
  cooked = meal.shades
  before: List<Text> = [order.title.pad_end(side)] + draw.disc(order.wanted, :grey, window.support)
  after: List<Text> = ["The pancake"] + draw.disc(cooked, :brown, window.support)
  drawing = if window.columns >= 2 * side + gap.size {
    List.filled_by(before.size, row => "{before[row]}{gap}{after[row]}")
  } else {
    before + [""] + after
  }

  join_lines(drawing + [""] + figures(meal, order.wanted))
}

pub fn join_lines(lines: [Text]) -> Text { lines.map(line => "{line.trim_end()}\n").join("") }

pub fn figures(meal: Meal, wanted: Shades) -> List<Text> {
  tasks = meal.placement.loads.sum().with_commas()
  cores = meal.switches.on_count().with_noun("core")
  moves = meal.migrations.with_noun("time")
  trips = meal.figures.trips.with_noun("time")
  put_in = meal.figures.put_in.with_commas()
  stored = meal.figures.stored.with_commas()
  lost = meal.figures.lost.with_commas()
  [
    "Tasks  {tasks} on {cores}, moved {moves}",
    "Cores  throttled {trips}, and peaked at {heat.to_celsius(meal.figures.peak)} °C",
    "Heat   {put_in} put in = {stored} stored + {lost} lost",
    score(meal.shades, wanted),
  ]
}

fn score(cooked: Shades, wanted: Shades) -> Text {
  error = percent(pancake.error(cooked, wanted))
  "Error  {error} RMS, where an evenly browned pancake gets {percent(pancake.even_error(wanted))}"
}

fn percent(share: F64) -> Text { "{(100.0 * share).to_fixed(1)}%" }
