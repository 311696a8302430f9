// The first screen: the founder buries her box, and says how to open it.
import ../art/figure { Figure }
import ../art/night { Box, Night }
import ../rules/gathering { last_year }
import ../rules/instructions { Instruction }
import ../rules/links { founder }
import ../rules/names { surname }
import ../rules/valley { Valley }
import ../session
import ../story { Seed }
import ./hillside { Hillside }
import ./token { Token }

// Where the founder and each of her four children stand.
const places = [535, 790, 450, 735, 680]

pub view Prologue(valley: Valley) {
  name = "{valley.name(founder)} {surname(valley.seed)}"

  <Hillside class="prologue">
    view picture() {
      <Night label="{name} and her children stand by a box on a hillside, under a comet.">
        for person in valley.family.people {
          <g transform="translate({places[person.id]} 404) scale(1.35)">
            <Figure person={person} year={valley.family.year}/>
          </g>
        }
        <g transform="translate(610 412)"><Box/></g>
      </Night>
    }
    <h1>"Until the Comet Returns"</h1>
    <p class="lead">
      "In {valley.family.year}, {name} buries a box. It is to be opened when the comet has come back four times, in {last_year}. "
      "Guide her family, so that someone still knows these five things."
    </p>
    <ol>
      for instruction in Instruction.all {
        <li><Token instruction={instruction}/>{instruction.sentence(:original, valley.seed)}</li>
      }
    </ol>
    <div class="row">
      <button class="primary" on.click={session.play(:go_on)}>"Bury the box"</button>
      <button class="ghost" on.click={session.meet_family(session.any_seed())}>
        "Meet another family"
      </button>
      <label>
        "Family no."
        <input
          inputmode="numeric"
          value={Seed.of(valley.seed)}
          on.change={if value is some(seed) { session.meet_family(seed) }}
        />
      </label>
    </div>
  </Hillside>
}
