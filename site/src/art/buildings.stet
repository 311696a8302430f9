// The roofs of the four houses, and the keepsakes that hang inside them.
import ../rules/links { Form }
import ../rules/people { House }

pub view Roof(house: House, is_lit: Bool) {
  <svg class="roof" viewBox="0 0 400 64" aria-hidden="true">
    if is_lit { <path class="smoke" d="M322 8q0 -7 10 -6t16 -2"/> }
    <path d="M313 44V15H310V10H334V15H331V44Z" fill="#6b4a45"/>
    match house {
      :farm => {
        <path d="M80 26V4M70 10H90l-4 -3m4 3l-4 3" fill="none" stroke="#aab1d3" stroke-width="1.5"/>
        <path d="M0 64Q14 24 50 24H350Q386 24 400 64Z" fill="#7d6330"/>
        <path d="M30 36H370M14 54H386" stroke="#675026" stroke-width="11" stroke-dasharray="1.5 7"/>
      }
      :mill => {
        <path d="M0 64L28 24H372L400 64Z" fill="#44507a"/>
        <path d="M20 37H380M10 51H390" stroke="#333d63" stroke-width="2"/>
        <g transform="translate(72 31)">
          <g class="sails">
            for quarter in 0..4 {
              <path
                d="M0 0V-29H9V-9H0M0 -22H9M0 -15H9"
                transform="rotate({quarter * 90 + 25})"
                fill="#e5d9bb"
                stroke="#8b7453"
                stroke-width="1.4"
              />
            }
          </g>
        </g>
      }
      :inn => {
        <path d="M0 64L20 24H380L400 64Z" fill="#80403a"/>
        <path d="M15 37H385M8 51H392" stroke="#64302e" stroke-width="2" stroke-dasharray="14 3"/>
        <path d="M46 64V32L76 8L106 32V64Z" fill="#d9c8a4" stroke="#4b3024" stroke-width="4"/>
        <path
          d="M67 31h18v20h-18zM76 31v20M67 41h18"
          fill={if is_lit { "#ffcf7a" } else { "#262b57" }}
          stroke="#4b3024"
          stroke-width="2"
        />
      }
      :forge => {
        <path d="M0 64L44 24H356L400 64Z" fill="#484752"/>
        <path d="M44 44H356" stroke="#383741" stroke-width="40" stroke-dasharray="2 18"/>
        <path d="M66 6H104V11Q95 12 95 17L101 24H79L85 17Q85 13 78 12Q70 11 66 6Z" fill="#8b90ab"/>
      }
    }
  </svg>
}

pub view Keepsake(form: Form) {
  <svg class="keepsake" viewBox="0 0 36 36" aria-hidden="true">
    if form == :sampler {
      <rect x="2" y="2" width="32" height="32" fill="#fffaf0" stroke="#6d4423" stroke-width="3"/>
      <rect
        x="6"
        y="6"
        width="24"
        height="24"
        fill="none"
        stroke="#b8433c"
        stroke-width="1.5"
        stroke-dasharray="2 2"
      />
    } else {
      <circle cx="18" cy="18" r="16.5" fill="#d9a52f" stroke="#7d5712" stroke-width="1.5"/>
      <circle
        cx="18"
        cy="18"
        r="13.5"
        fill="none"
        stroke="#fff0b8"
        stroke-width="1.5"
        stroke-dasharray="1.5 2.5"
      />
    }
  </svg>
}
