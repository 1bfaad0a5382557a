// The diameter axis that the charts share.
import ../rules/reading { Mm }

pub const chart_width = 1100
pub const plot_left = 44
pub const plot_top = 30
pub const plot_bottom = 290

// It runs between two whole numbers of millimeters, with a line every `step`.
pub data Scale { low: Int, high: Int, step: Int }

// A scale that has a little room below the smallest size and above the largest.
pub fn Scale.around(sizes: [Mm]) -> Scale {
  smallest = sizes.min() else panic("a chart has something on it")
  largest = sizes.max() else smallest
  span = (largest - smallest).to_int(:up)
  step = [1, 2, 5, 10, 20, 50, 100].first_where(step => span <= step * 8) else 200
  room = Mm.units(step * 4)

  Scale {
    low: (smallest - room).to_int(:down).round_down(step),
    high: (largest + room).to_int(:up).round_up(step),
    step,
  }
}

// A size that's off the scale is put at its edge.
pub fn Scale.y(self, size: Mm) -> Int {
  below_top = (Mm(@high) - size.clamp(Mm(@low), Mm(@high))).units
  plot_top + below_top * (plot_bottom - plot_top) / Mm(@high - @low).units
}

pub view Gridlines(scale: Scale, scrap: Mm) {
  for line in 0..=(scale.high - scale.low) / scale.step {
    size = scale.low + line * scale.step
    <path class="gridline" d="M{plot_left} {scale.y(Mm(size))}H{chart_width}"/>
    <text class="tick" x={plot_left - 8} y={scale.y(Mm(size))}>"{size}"</text>
  }
  if Mm(scale.low) <= scrap <= Mm(scale.high) {
    <path class="scrap-line" d="M{plot_left} {scale.y(scrap)}H{chart_width}"/>
    <text class="scrap-label" x={chart_width} y={scale.y(scrap) - 6}>"Scrap size {scrap}"</text>
  }
}

expect Scale.around([585, 600.2]) == Scale { low: 584, high: 602, step: 2 }
expect Scale.around([620, 620]) == Scale { low: 619, high: 621, step: 1 }
expect Scale.around([200, 1200]) == Scale { low: 0, high: 1400, step: 200 }
