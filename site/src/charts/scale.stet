// Places values along an axis. Places are in percent, so a chart fits any width without stretching
// its text.

pub data Scale { start: F64, end: F64 }

pub fn Scale.place(self, value: F64) -> F64 {
  ((value - @start) / (@end - @start) * 10_000.0).round() / 100.0
}

// Round numbers from zero up to `top`, with at most five steps between them.
pub fn ticks(top: F64) -> List<F64> {
  var step = 0.01
  for i in 0..30 {
    if top / step < 6.0 { break }
    step *= if i % 3 == 1 { 2.5 } else { 2.0 }
  }

  List.filled_by(
    (top / step).to_int_clamped(0, 5) + 1,
    i => (F64(i) * step * 100.0).round() / 100.0,
  )
}

expect Scale { start: 1.0, end: -1.0 }.place(0.5) == 25.0
expect ticks(1.3) == [0.0, 0.5, 1.0]
expect ticks(0.07) == [0.0, 0.02, 0.04, 0.06]
