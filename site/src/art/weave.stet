// A chart of everyone and everything that has carried one instruction. Each is a strand that runs
// from the year when it got the words to the year when it lost them.
import ../rules/family { first_year }
import ../rules/gathering { orbit_years }
import ../rules/instructions { Instruction }
import ../rules/links { Link }
import ../rules/valley { Valley }

const left = 24
const plot_width = 750
const top = 52
const lane_height = 40
const letter_width = 7

data Strand { key id: Int, link: Link, label: Text, from: Int, to: Int, y: Int }

// The chart runs to the next return of the comet, or to this one.
fn span(year: Int) -> Int {
  max((year - first_year).ceil_div(orbit_years), 1) * orbit_years
}

fn position(year: Int, today: Int) -> Int { left + (year - first_year) * plot_width / span(today) }

// Puts each strand in the highest lane where neither it nor its label would touch another.
fn lay_out(valley: Valley, instruction: Instruction) -> List<Strand> {
  today = valley.family.year
  var strands = List<Strand>(), lane_ends = List<Int>()
  for link in valley.family.links.filter(it => it.instruction == instruction) {
    label = label_for(valley, link)
    (from, to) = (position(link.year, today), position(link.ending?.year else today, today))
    lane = lane_ends.find_where(end => end < from) else lane_ends.size
    if lane == lane_ends.size { lane_ends.push(0) }
    lane_ends[lane] = max(to, from + label.char_count() * letter_width) + 10
    strands.push(Strand { id: link.id, link, label, from, to, y: top + lane * lane_height })
  }

  strands
}

fn label_for(valley: Valley, link: Link) -> Text {
  sung = if link.form == :song { " ♪" } else { "" }
  slip = if link.wording == :original { "" } else { " “{valley.key_word(link)}”" }
  "{valley.carrier(link)}{sung}{slip}"
}

// The links in `traced` are picked out in the instruction's color.
pub view Weave(valley: Valley, instruction: Instruction, traced: [Link]) {
  today = valley.family.year
  strands = lay_out(valley, instruction)

  // A lesson in 1910 ends the last lane just where the zoom buttons are, so they get a lane too.
  height = max((strands.map(strand => strand.y).max() else top) + lane_height + 24, 200)

  <svg
    class="weave"
    viewBox="0 0 880 {height}"
    role="img"
    aria-label="Who has carried the {instruction.title}"
  >
    for year in first_year..=first_year + span(today) by 25 {
      x = position(year, today)
      <g class="year" class.comet={(year - first_year) % orbit_years == 0}>
        <path d="M{x} 24V{height}"/>
        <text x={x} y="17">"{year}"</text>
      </g>
    }
    // The traced strands are drawn over the others, and the names over them all.
    for strand in strands.sorted_by(it => traced.has(it.link)) {
      link = strand.link
      <g
        id="strand-{link.id}"
        class="strand"
        class.traced={traced.has(link)}
        class.wrong={link.wording != :original}
        class.keepsake={link.form.is_keepsake}
      >
        if strands.first_where(it => it.id == link.source) is some(source) {
          <path d="M{max(strand.from - 6, source.from)} {source.y}Q{strand.from - 6} {strand.y} {strand.from} {strand.y}"/>
        }
        <line x1={strand.from} x2={strand.to} y1={strand.y} y2={strand.y}/>
        if link.survives() { <circle cx={strand.to} cy={strand.y} r="5"/> }
      </g>
    }
    for strand in strands {
      <text class.traced={traced.has(strand.link)} x={strand.from + 3} y={strand.y - 8}>
        {strand.label}
      </text>
    }
  </svg>
}
