// The family portrait that's made at each return, in the medium of its day.
import ../rules/gathering { Gathering }
import ../rules/people { Person }
import ./figure { Figure }
import ./night { Comet, Stars }

table medium(return_number: Int) -> Str {
  1    => "Oil on canvas"
  2    => "Silver print"
  3    => "Instant film"
  else => "Light field"
}

table row_name(depth: Int, row_count: Int) -> Str {
  _ | 1 => "From left"
  0 | _ => "Back"
  1 | 3 => "Middle"
  _ | _ => "Front"
}

// The eldest stand at the back, in rows that are as even as they can be.
pub fn pose(guests: [Person]) -> List<List<Person>> {
  by_age = guests.sorted_by(guest => guest.born)
  row_count = min(guests.size.ceil_div(6), 3)
  List.filled_by(row_count, row => {
    var line = List<Person>()

    // Going to each end in turn leaves the eldest of a row in its middle.
    for i, guest in by_age[row * guests.size / row_count..(row + 1) * guests.size / row_count] {
      line.insert(if i % 2 == 0 { line.size } else { 0 }, guest)
    }

    line
  })
}

fn label(person: Person, year: Int) -> Text { "{person.name}, {person.age(year)}" }

pub view Portrait(gathering: Gathering) {
  rows = pose(gathering.guests)
  room_each = 590.0 / (F64(rows[rows.size - 1].size) + 0.5)
  scale = min([2.4, 2.05, 1.72][rows.size - 1], room_each / 47.0)
  spacing = min(58.0 * scale, room_each)

  <figure class="portrait medium-{gathering.number()}">
    <div class="frame">
      <svg viewBox="0 0 640 460" role="img" aria-label="The family in {gathering.year}">
        <rect width="640" height="460" fill="#2a3468"/>
        <Stars/>
        <g transform="translate(250 92) rotate(-10) scale(3.2)"><Comet/></g>
        <path d="M0 250Q130 190 300 245T640 225V460H0Z" fill="#34506a"/>
        <path d="M0 310Q320 250 640 310V460H0Z" fill="#4d6b52"/>
        <ellipse cx="320" cy="410" rx="330" ry="80" fill="#ffcf7a" opacity="0.16"/>
        for depth, row in rows key depth {
          // Rows of the same length are staggered, so that no face is hidden.
          is_staggered = rows.size > 1 and row.size == rows[(depth + 1) % 2].size
          shift = if is_staggered { F64(depth % 2) * 0.5 - 0.25 } else { 0.0 }
          y = 432.0 - F64(rows.size - 1 - depth) * 44.0 * scale
          for place, person in row {
            x = 320.0 + (F64(place) - F64(row.size - 1) / 2.0 + shift) * spacing
            <g class="sitter" transform="translate({x} {y}) scale({scale})">
              <title>{label(person, gathering.year)}</title>
              <Figure person={person} year={gathering.year}/>
            </g>
          }
        }
      </svg>
    </div>
    <figcaption>
      <b>"{medium(gathering.number())}, {gathering.year}."</b>
      for depth, row in rows key depth {
        " {row_name(depth, rows.size)}: {row.map(it => label(it, gathering.year)).join("; ")}."
      }
    </figcaption>
  </figure>
}
