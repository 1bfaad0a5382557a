// A tram from the side, with a section of body on each bogie and the front at the left.
import ../rules/marks { Mark }

const section_length = 150
const margin = 26

pub fn drawing_width(wheel_count: Int) -> Int { wheel_count / 4 * section_length + 2 * margin }

pub fn axle_x(axle: Int) -> Int { margin + axle / 2 * section_length + 49 + axle % 2 * 52 }

// Each axle takes the color of whichever of its wheels needs more attention.
pub view TramDrawing(marks: [Mark]) {
  live width = drawing_width(marks.size)

  <svg class="tram" viewBox="0 0 {@width} 138" aria-hidden="true">
    <path class="wire" d="M-999 4H1999"/>
    <path class="pantograph" d="M88 32L116 19L96 6M86 6h20"/>
    <rect class="bellows" x={margin} y="41" width={@width - 2 * margin} height="62"/>
    <Cab transform="translate({margin + 6} 0)"/>
    <Cab transform="translate({@width - margin - 6} 0) scale(-1 1)"/>
    for bogie in 0..marks.size / 4 {
      <Section transform="translate({margin + bogie * section_length} 0)"/>
    }
    for axle in 0..marks.size / 2 {
      mark = marks[axle * 2..axle * 2 + 2].max_by(wheel => Int(wheel))
      <g class="axle" data-mark={mark} transform="translate({axle_x(axle)} 116)">
        <circle class="tire" r="13"/>
        <circle class="hub" r="4"/>
      </g>
    }
    <path class="rail" d="M-999 133.5H1999"/>
  </svg>
}

view Cab(...g) {
  <g ...>
    <path class="body" d="M0 36H-6Q-15 36 -18 48L-25 82V99Q-25 106 -18 106H0Z"/>
    <path class="skirt" d="M0 82H-25V99Q-25 106 -18 106H0Z"/>
    <path class="glass" d="M-4 47H-14L-21 76H-4Z"/>
    <circle class="lamp" cx="-20" cy="92" r="2.5"/>
  </g>
}

view Section(...g) {
  <g ...>
    <rect class="bellows" x="42" y="30" width="66" height="8" rx="3"/>
    <rect class="body" x="3" y="36" width="144" height="70" rx="3"/>
    <rect class="skirt" x="3" y="82" width="144" height="24"/>
    <rect class="lamp" x="3" y="81" width="144" height="2.5"/>
    for x in [11, 36, 94, 119] {
      <rect class="glass" x={x} y="47" width="20" height="27" rx="3"/>
    }
    for x in [62, 76] {
      <rect class="glass" x={x} y="47" width="12" height="48" rx="2"/>
    }
    <rect class="bellows" x="40" y="108" width="70" height="10" rx="4"/>
  </g>
}
