// How the story ends: with a search for the box, or with nobody left to look.
import ../art/dig { Dig }
import ../rules/game { Game }
import ../rules/gathering { Gathering, Verdict }
import ../rules/instructions { Instruction }
import ../rules/links { founder }
import ../rules/lookups { chain }
import ../rules/names { surname }
import ../rules/valley { Valley }
import ../session
import ./archive { Archive }
import ./gathering_scene { GatheringScene }
import ./hillside { EmptyHillside, Hillside }

table consequence(instruction: Instruction, is_right: Bool) -> Str {
  :landmark | true  => "It’s still there, under the ivy."
  :landmark | false => "They find one, and set out from the wrong end of the hill."
  :paces    | true  => "They count aloud, and stop in a ring of stones."
  :paces    | false => "They count aloud, and stop in the wrong field."
  :stone    | true  => "Three feet down, the spade rings on something hollow."
  :stone    | false => "They dig until dawn, a few yards from the box."
  :dial     | true  => "The dial grinds round, and something inside lets go."
  :dial     | false => "The dial grinds round, and seizes for good."
  :knock    | true  => "A spring that has waited three hundred years lifts the lid."
  :knock    | false => "Somewhere inside, a pin drops the wrong way."
}

const gifts = [
  "a twist of apple pips",
  "five wooden spoons, worn thin",
  "a child’s drawing of the comet",
  "a shuttle, still wound with blue wool",
]

pub view Finale(game: Game, gathering: Gathering) {
  // Which instruction the family is following, once it has set out.
  var step: Int? = none

  if @step is some(step) {
    <Search
      game={game}
      gathering={gathering}
      verdict={gathering.verdicts[step]}
      on.next={@step = step + 1}
    />
  } else {
    <GatheringScene game={game} gathering={gathering}>
      <button class="primary" on.click={@step = 0}>"Take up the spade"</button>
    </GatheringScene>
  }
}

view Search(game: Game, gathering: Gathering, verdict: Verdict, on.next) {
  is_open = verdict.instruction == :knock and gathering.opens_box()

  <Hillside>
    view picture() {
      <Dig gathering={gathering} seed={game.valley.seed} latest={verdict.instruction}/>
    }
    <div class="step" aria-live="polite"><Step valley={game.valley} verdict={verdict}/></div>
    if is_open {
      <Letter valley={game.valley} gathering={gathering}/>
      <Afterword game={game}/>
    } else if verdict.is_right() {
      <button class="primary" on.click={on.next()}>"And then?"</button>
    } else {
      <p class="lead">
        "The box stays shut. But they all came, and they stay on the hill together until the comet sets."
      </p>
      <Afterword game={game}/>
    }
  </Hillside>
}

view Step(valley: Valley, verdict: Verdict) {
  if verdict.voices.first_where(voice => voice.wording == verdict.agreed) is some(voice) {
    <p class="eyebrow">"{valley.carrier(voice)} gives the {verdict.instruction.title}"</p>
    <h1>"“{valley.sentence(voice)}”"</h1>
    <p class="lead">{consequence(verdict.instruction, verdict.is_right())}</p>
  } else {
    <h1>"Nobody knows the {verdict.instruction.title}."</h1>
  }
}

view Letter(valley: Valley, gathering: Gathering) {
  <blockquote>
    <p>"My dears,"</p>
    <p>
      "You will find only {gifts[valley.seed % gifts.size]}. I never owned a thing worth three hundred years. "
      "But to get here, each of you had to sit by a fire with someone older, and listen. "
      "That is what I wanted kept."
    </p>
    <p>"Now look up. Isn’t it fine?"</p>
    <footer>"{valley.name(founder)} {surname(valley.seed)}, 1760"</footer>
  </blockquote>
  <p class="lead" id="carriers">
    "Her words reached the hill through {carrier_count(valley, gathering)} people."
  </p>
}

// Everyone, apart from the founder, in a chain that brought the right words to the gathering.
fn carrier_count(valley: Valley, gathering: Gathering) -> Int {
  voices =
    gathering.verdicts.flat_map(verdict => verdict.voices).filter(it => it.wording == :original)
  links = voices.flat_map(voice => chain(valley.family, voice.id))
  Set.of(links.map(link => link.person).filter(person => person != founder)).size
}

pub view Deserted(game: Game) {
  <EmptyHillside>
    <p class="eyebrow">"{game.year()}"</p>
    <h1>"The last fire goes out."</h1>
    <p class="lead">
      "None of the family is left in the valley. The comet will come back all the same."
    </p>
    <Afterword game={game}/>
  </EmptyHillside>
}

view Afterword(game: Game) {
  <div class="row">
    <button class="primary" on.click={session.start_over()}>"Begin another family"</button>
    <button class="ghost" on.click={session.undo()}>"Turn back time"</button>
  </div>
  <Archive game={game}/>
}
