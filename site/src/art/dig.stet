// The search for the box, drawn from the words that the family agreed on.
import ../rules/gathering { Gathering }
import ../rules/instructions { Instruction }
import ./figure { Figure }
import ./night { Box, Night }

// `latest` is the last instruction that the family has tried so far.
pub view Dig(gathering: Gathering, seed: Int, latest: Instruction) {
  tried = gathering.verdicts[..Int(latest) + 1]
  is_found = tried.any(it => it.instruction == :stone and it.is_right())
  crowd = gathering.guests.sorted_by(guest => guest.born)

  <Night label="The family searches the hillside under the comet.">
    for verdict in tried {
      word = verdict.instruction.key_word(verdict.agreed else continue, seed)
      <g class="clue clue-{word}">
        match verdict.instruction {
          :landmark => <g transform="translate(335 402)"><Landmark word={word}/></g>
          :paces => <path class="footprints" d="M385 406Q440 422 495 412M392 413Q440 429 495 419"/>
          :stone => <g transform="translate(535 408) scale({if word == "great" { 1.5 } else { 1.0 }})">
            <Stone is_green={word == "green"}/>
          </g>
          :dial | :knock => {}
        }
      </g>
    }
    // The eldest are at the back, and stepping by five places scatters the rest between them.
    for i, guest in crowd {
      <g transform="translate({700 + (i * 5) % 12 * 20} {392 + i * 30 / crowd.size}) scale(0.85)">
        <Figure person={guest} year={gathering.year}/>
      </g>
    }
    if is_found {
      <g class="clue box" transform="translate(618 416)">
        <Box is_open={latest == :knock and gathering.opens_box()}/>
      </g>
    }
  </Night>
}

view Landmark(word: Str) {
  match word {
    "well" => {
      <path d="M-24 -28V-72M24 -28V-72M-24 -58H24M0 -58V-40" stroke="#8a5830" stroke-width="4"/>
      <path d="M-36 -68L0 -92L36 -68Z" fill="#80403a"/>
      <path
        d="M-30 0V-30H30V0ZM-30 -15H30M-10 0V-15M12 0V-15M0 -15V-30"
        fill="#8b90ab"
        stroke="#4b5070"
        stroke-width="2"
      />
    }
    "bell" => {
      <path d="M-30 0V-84M30 0V-84M-40 -82H40" stroke="#8a5830" stroke-width="6"/>
      <path
        d="M-21 -40Q-13 -48 -13 -64A13 15 0 0 1 13 -64Q13 -48 21 -40H5A5 5 0 0 1 -5 -40Z"
        fill="#d9ab4e"
      />
    }
    else => <path
      d="M-44 0V-54H-8V-36H20V-18H42V0ZM-44 -18H20M-44 -36H-8M-22 0V-18M10 0V-18M-8 -18V-36M-28 -36V-54"
      fill="#8b90ab"
      stroke="#4b5070"
      stroke-width="2"
    />
  }
}

view Stone(is_green: Bool) {
  <path
    d="M-24 0L-21 -28L-6 -44L13 -38L24 -14L22 0Z"
    fill={if is_green { "#5f9468" } else { "#8f94a6" }}
  />
  <path d="M13 -38L24 -14L22 0H6L10 -18Z" fill="#0e1329" opacity="0.25"/>
}
