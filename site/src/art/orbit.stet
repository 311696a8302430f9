// A timeline of four arcs, one for each orbit, with the comet on its way along them.
import ../rules/family { first_year }
import ../rules/gathering { orbit_years, return_count }
import ./night { Comet }

const margin = 22
const arc_width = 120
const arc_height = 28.0
const ground = 38.0

pub view Orbit(year: Int) {
  elapsed = year - first_year
  share = F64(elapsed % orbit_years) / F64(orbit_years)
  x = margin + elapsed * arc_width / orbit_years
  y = ground - 4.0 * arc_height * share * (1.0 - share)

  // The tail never points down, where it would cover the years.
  heading = 180.0 + 86.0 * (share - 0.5).abs()

  <svg class="orbit" viewBox="0 0 524 58" role="img" aria-label="The comet’s four orbits">
    for visit in 0..=return_count {
      at = margin + visit * arc_width
      if visit < return_count {
        <path class="arc" d="M{at} {ground}q{arc_width / 2} {-2.0 * arc_height} {arc_width} 0"/>
      }
      <circle class.past={visit * orbit_years <= elapsed} cx={at} cy={ground} r="3.5"/>
      <text x={at} y="56">"{first_year + visit * orbit_years}"</text>
    }
    <g
      class="comet"
      transform="translate({x} {y.to_fixed(1)}) rotate({heading.to_fixed(0)}) scale(0.55 0.7)"
    >
      <Comet/>
    </g>
  </svg>
}
