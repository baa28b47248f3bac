// The geometry of a chart of stacked bars, with a bar for each second and the newest on the right.
import ../sim/history

pub const bar_width = 10
pub const width = history.seconds_kept * bar_width

// One color of every bar. `tone` is its class, and `values` are oldest first.
pub data Series { label: Text, tone: Literal, values: List<Int> }

fn stacked(series: [Series], second: Int) -> Int { series.sum(layer => layer.values[second]) }

// A round number that no bar is above.
pub fn ceiling(series: [Series]) -> Int {
  var tallest = 10, unit = 10
  for second in 0..series[0].values.size { tallest = max(tallest, stacked(series, second)) }
  while unit * 10 < tallest { unit *= 10 }
  tallest.ceil_div(unit) * unit
}

// An SVG path of one layer's bars, for a viewBox that's `top` high.
pub fn path(series: [Series], layer: Int, top: Int) -> Text {
  values = series[layer].values
  var bars = ""
  for second, amount in values {
    if amount == 0 { continue }
    left = width - (values.size - second) * bar_width
    bars.add("M{left} {top - stacked(series[..layer + 1], second)}h{bar_width}v{amount}H{left}z")
  }

  bars
}

test "each layer sits on the one before, and the newest bar is at the right edge" {
  series = [
    Series { label: "a", tone: "a", values: [30, 0] },
    Series { label: "b", tone: "b", values: [12, 7] },
  ]
  expect ceiling(series) == 50
  expect path(series, 0, 50) == "M580 20h10v30H580z"
  expect path(series, 1, 50) == "M580 8h10v12H580zM590 43h10v7H590z"
}

expect ceiling([Series { label: "a", tone: "a", values: [] }]) == 10
expect ceiling([Series { label: "a", tone: "a", values: [431] }]) == 500
