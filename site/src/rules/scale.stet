// How the chart turns times into places, and back.
import ./times { Span, Tenths, minute, second }

pub data Scale { end: Tenths }

// How far along the chart a time is, from 0 to 100.
pub fn Scale.percent(self, time: Tenths) -> F64 { 100.0 * F64(min(time, @end)) / F64(max(@end, 1)) }

pub fn Scale.width(self, span: Span) -> F64 { @percent(span.end) - @percent(span.start) }

// The time that's `x` pixels along a chart that's `width` wide.
pub fn Scale.time_at(self, x: F64, width: F64) -> Tenths {
  (x / max(width, 1.0) * F64(@end)).to_int_clamped(0, @end)
}

const tick_steps = [5 * second, 10 * second, 30 * second, minute, 2 * minute, 5 * minute]
const most_ticks_in_view = 8

// The round times that the ruler marks, when it's stretched to `zoom` times its width.
pub fn Scale.ticks(self, zoom: Int) -> List<Tenths> {
  least = @end.ceil_div(most_ticks_in_view * zoom)
  step = tick_steps.first_where(it => it >= least) else (least.ceil_div(10 * minute) * 10 * minute)
  List.filled_by(@end.ceil_div(step), at => at * step)
}

expect Scale { end: 0 }.percent(0) == 0.0 and Scale { end: 0 }.ticks(1).is_empty()
expect Scale { end: 200 }.width(Span { start: 150, end: 900 }) == 25.0
expect [-5.0, 100.0, 999.0].map(x => Scale { end: 200 }.time_at(x, 400.0)) == [0, 50, 200]
expect Scale { end: 1310 }.ticks(1) == [0, 300, 600, 900, 1200]
expect Scale { end: 1310 }.ticks(2).size == 14
