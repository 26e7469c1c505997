import ../text/numbers { exact, round_values }

// Maps the values from `low` to `high` onto the pixels from `start` to `end`.
pub data Scale { low: F64, high: F64, start: F64, end: F64 }

pub data Tick { pixel: F64, label: Text }

// A scale that shows all the values, with `margin` of their range to spare at each end.
pub fn covering(values: [F64], margin: F64, start: F64, end: F64) -> Scale {
  (low, high) = (values.min() else 0.0, values.max() else 0.0)
  spare = if high > low { (high - low) * margin } else { max(high.abs() * margin, 1.0) }
  Scale { low: low - spare, high: high + spare, start, end }
}

pub fn Scale.pixel(self, value: F64) -> F64 {
  pixel = @start + (value - @low) / (@high - @low) * (@end - @start)

  // A wild fit can go further off the chart than a browser will draw.
  pixel.clamp(-20_000.0, 20_000.0).round_to(1)
}

pub fn Scale.value(self, pixel: F64) -> F64 {
  @low + (pixel - @start) / (@end - @start) * (@high - @low)
}

// Round values that are at least `gap` pixels apart.
pub fn Scale.ticks(self, gap: F64) -> List<Tick> {
  values = round_values(@low, @high, (@end - @start).abs() / gap)
  values.map(value => Tick { pixel: @pixel(value), label: exact(value) })
}

test "ticks are round, and as close as the gap allows" {
  scale = Scale { low: -0.25, high: 0.75, start: 100.0, end: 0.0 }
  expect scale.ticks(15.0).map(tick => "{tick.label} at {tick.pixel}")
    == ["−0.2 at 95", "0 at 75", "0.2 at 55", "0.4 at 35", "0.6 at 15"]
  expect scale.value(25.0) == 0.5
}

test "values that are all the same go in the middle" {
  value = each(0.0, -7.0, 1e40)
  expect covering([value, value], 0.1, 0.0, 100.0).pixel(value) == 50.0
}
