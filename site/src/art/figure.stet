// Draws a person at their age, in the clothes of their day. The origin is between their feet, and
// a grown-up is about 100 units tall.
import ../rules/people { Person, adult_age }

const skins: [Literal] = ["#f8dcc2", "#efc6a0", "#dfaa7c", "#c28a5a", "#9c6841", "#7a4e31"]
const hairs: [Literal] = ["#dcb35e", "#bd5b2a", "#8a5a30", "#5c3a21", "#38261c", "#1e1a1f"]
const cloths: [Literal] = ["#8f3b3b", "#35607f", "#4f6f45", "#6c4a7c", "#a2672a", "#2f6f6a"]

pub view Figure(person: Person, year: Int) {
  growth = F64(min(person.age(year), adult_age)) / F64(adult_age)
  height = 0.36 + 0.64 * growth

  <g transform="scale({0.6 + 0.4 * growth} {height})"><Body person={person} year={year}/></g>
  <g transform="translate(0 {-60.0 * height}) scale({0.8 + 0.2 * growth}) translate(0 -14)">
    <Head person={person} year={year}/>
  </g>
}

// Just the head and shoulders, as a picture of its own.
pub view Cameo(person: Person, year: Int) {
  <svg class="cameo" viewBox="-26 -27 52 52" aria-hidden="true">
    <ellipse cy="32" rx="19" ry="18" fill={cloths[person.looks.cloth]}/>
    <Head person={person} year={year}/>
  </svg>
}

view Body(person: Person, year: Int) {
  (cloth, skin) = (cloths[person.looks.cloth], skins[person.looks.skin])
  wears_dress = person.sex == :female and (year < 1970 or person.looks.style < 2)

  <path
    d="M-5 -30V-3M5 -30V-3"
    stroke={if wears_dress { skin } else if year < 1960 { "#443a40" } else { "#33486e" }}
    stroke-width={if wears_dress { 5 } else { 8 }}
  />
  <path d="M-9 -2H-4M4 -2H9" stroke="#2b2230" stroke-width="4" stroke-linecap="round"/>
  <path d="M-18 -30v1M18 -30v1" stroke={skin} stroke-width="6" stroke-linecap="round"/>
  <path
    d="M-10 -55Q-17 -50 -18 -35M10 -55Q17 -50 18 -35"
    fill="none"
    stroke={cloth}
    stroke-width="7"
    stroke-linecap="round"
  />
  if wears_dress and year < 1920 {
    <path d="M-12 -58Q0 -64 12 -58L9 -41Q20 -26 20 -3H-20Q-20 -26 -9 -41Z" fill={cloth}/>
    <path d="M-7 -40H7Q13 -26 12 -10H-12Q-13 -26 -7 -40M-10 -60L0 -47L10 -60Z" fill="#f6eedc"/>
  } else if wears_dress {
    <path d="M-12 -58Q0 -64 12 -58L9 -41L17 -17H-17L-9 -41Z" fill={cloth}/>
    <path d="M-9 -43H9V-40H-9ZM-9 -60Q-5 -50 0 -57Q5 -50 9 -60Z" fill="#f6eedc"/>
  } else if year < 1960 {
    if year < 1830 {
      <path d="M-5 -14V-4M5 -14V-4" stroke="#f6eedc" stroke-width="8"/>
    }
    <path d="M-12 -58Q0 -64 12 -58L14 -22H3L0 -32L-3 -22H-14Z" fill={cloth}/>
    <path d="M-6 -61L0 -44L6 -61Z" fill="#f6eedc"/>
    <path d="M0 -41v0M0 -36v0" stroke="#e8c36a" stroke-width="2.4" stroke-linecap="round"/>
  } else {
    <path d="M-12 -58Q0 -64 12 -58V-28H-12Z" fill={cloth}/>
    <path
      d={if year < 2020 { "M-12 -48H12M-12 -42H12" } else { "M-7 -59L6 -47V-28" }}
      fill="none"
      stroke="#f6eedc"
      stroke-width="2.4"
    />
  }
}

// The origin is the middle of the face.
view Head(person: Person, year: Int) {
  (age, looks) = (person.age(year), person.looks)
  hair: Literal = if age >= 70 {
    "#eeeae4"
  } else if age >= 55 {
    "#a9a5a3"
  } else {
    hairs[looks.hair]
  }

  if person.sex == :female { <path d={long_hair(looks.style % 3)} fill={hair}/> }
  <ellipse cy="2" rx="16.5" ry="3.5" fill={skins[looks.skin]}/>
  <ellipse rx="14" ry="15" fill={skins[looks.skin]}/>
  <path
    d="M-8.5 6v0M8.5 6v0"
    stroke="#e2604f"
    stroke-width="5.5"
    stroke-linecap="round"
    opacity="0.28"
  />
  if person.sex == :male and age >= 28 and looks.style % 2 == 0 {
    <path
      d="M-14 2Q-13 20 0 20Q13 20 14 2Q11 10 6 7Q6 13 0 13Q-6 13 -6 7Q-11 10 -14 2Z"
      fill={hair}
    />
  }
  <path d={fringe(looks.style / 2)} fill={hair}/>
  <path d="M-5 1v.6M5 1v.6" stroke="#2b2230" stroke-width="2.8" stroke-linecap="round"/>
  <path
    d="M-3 8Q0 10.5 3 8"
    fill="none"
    stroke="#5e2a24"
    stroke-width="1.2"
    stroke-linecap="round"
  />
  if age >= 60 {
    <g fill="none" stroke="#4a3b33" stroke-width="0.9">
      <circle cx="-5" cy="1" r="4.3"/><circle cx="5" cy="1" r="4.3"/>
    </g>
  }
  if age >= adult_age and looks.cloth % 2 == 0 { <Hat person={person} year={year}/> }
}

table long_hair(style: Int) -> Literal {
  0    => "M-16 -3A16 16 0 0 1 16 -3Q21 14 16 22Q9 22 8 11H-8Q-9 22 -16 22Q-21 14 -16 -3Z"
  1    => "M-7 -16A7.5 7.5 0 1 1 7 -16Q18 -11 16 4H-16Q-18 -11 -7 -16Z"
  else => "M-16 -5A16 14 0 0 1 16 -5Q23 3 18 12Q13 15 8 11H-8Q-13 15 -18 12Q-23 3 -16 -5Z"
}

table fringe(style: Int) -> Literal {
  0    => "M-15 2Q-17 -18 0 -18Q17 -18 15 2Q10 -3 0 -10Q-10 -3 -15 2Z"
  1    => "M-15 1Q-18 -18 0 -18Q18 -18 15 1Q11 -3 8 -9Q-3 -3 -12 -5Z"
  else => "M-15 1Q-19 -10 -12 -14Q-8 -21 0 -18Q8 -21 12 -14Q19 -10 15 1L11 -7Q5 -4 1 -8Q-5 -4 -11 -7Z"
}

view Hat(person: Person, year: Int) {
  match (person.sex, year) {
    (:female, 0..=1869) => <path
      d="M-18 3Q-23 -27 0 -27Q23 -27 18 3Q14 -13 0 -13Q-14 -13 -18 3Z"
      fill="#fbf5e6"
    />
    (:female, 1870..=1939) => <path
      d="M-25 -9Q-20 -15 -13 -16Q-12 -28 0 -28Q12 -28 13 -16Q20 -15 25 -9Q0 -13 -25 -9Z"
      fill={cloths[person.looks.cloth]}
    />
    (:male, 0..=1809) => <path
      d="M-23 -16L-12 -17Q0 -29 12 -17L23 -16Q16 -6 0 -8Q-16 -6 -23 -16Z"
      fill="#2b2230"
    />
    (:male, 1810..=1899) => <path
      d="M-20 -13H-12L-13 -31H13L12 -13H20Q0 -5 -20 -13Z"
      fill="#2b2230"
    />
    (:male, 1900..=1959) => <path
      d="M-17 -7Q-19 -22 2 -21Q17 -20 21 -8Q0 -12 -17 -7Z"
      fill="#5d5348"
    />
    else => {}
  }
}
