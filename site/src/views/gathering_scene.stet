// The scene at each return: a portrait, and then the living say what they know.
import ../art/figure { Cameo }
import ../art/portrait { Portrait }
import ../rules/game { Game }
import ../rules/gathering { Gathering, Verdict }
import ../rules/instructions { Wording }
import ../rules/links { Link, founder }
import ../rules/valley { Valley }
import ../rules/words { in_a_list }
import ./lesson { Lesson }
import ./token { Token }

const ordinals = ["first", "second", "third", "fourth"]

// The children are the way on from the scene.
pub view GatheringScene(game: Game, gathering: Gathering, children: view()) {
  valley = game.valley
  right = gathering.verdicts.count(verdict => verdict.is_right())
  eldest = gathering.guests.min_by(guest => guest.born) else return
  left_out: List<Text> = game.left_out().map(child => child.name)

  <main class="gathering">
    <header tabindex="-1" autofocus>
      <p class="eyebrow">"{gathering.year}"</p>
      <h1>"The {ordinals[gathering.number() - 1]} return"</h1>
    </header>
    <div class="wall"><Portrait gathering={gathering}/></div>
    <section>
      <p class="muted">
        "The family climbs the hill with lanterns. {eldest.name}, the eldest, asks what it was that {valley.name(founder)} said."
      </p>
      if game.has_offer() {
        <p id="invitation" class="muted">
          "The children can get one instruction by heart, from those of their own house."
        </p>
      } else if not left_out.is_empty() {
        <p id="left-out" class="muted">
          "There’s no lesson for {in_a_list(left_out)}: children go without when nobody of their own house can teach them."
        </p>
      }
      <ol>
        for i, verdict in gathering.verdicts {
          <li
            id="verdict-{verdict.instruction.name}"
            class="thread-{verdict.instruction.name}"
            style.animation-delay="{i * 350}ms"
          >
            <Testimony valley={valley} verdict={verdict} year={gathering.year}/>
            <Lesson game={game} instruction={verdict.instruction}/>
          </li>
        }
      </ol>
      <footer>
        <p id="tally">"The family has {right} of the 5 right."</p>
        children()
      </footer>
    </section>
  </main>
}

view Testimony(valley: Valley, verdict: Verdict, year: Int) {
  <Token instruction={verdict.instruction} is_wrong={not verdict.is_right()}/>
  <div>
    for wording in Wording.all {
      voices = verdict.voices.filter(voice => voice.wording == wording)
      if not voices.is_empty() {
        <div class="version">
          <p><q>{valley.sentence(voices[0])}</q> " " <small>{speakers(valley, voices)}</small></p>
          <span class="faces">
            for voice in voices[..min(voices.size, 4)] {
              <Cameo person={valley.family.people[voice.person]} year={year}/>
            }
          </span>
        </div>
      }
    }
    if outcome(valley, verdict) is some(text) {
      <p class="outcome" class.alarm={not verdict.is_right()}>{text}</p>
    }
  </div>
}

fn speakers(valley: Valley, voices: [Link]) -> Text {
  verb = if voices.all(voice => voice.form == :song) { "sing" } else { "say" }
  "{verb}{if voices.size == 1 { "s" } else { "" }} {in_a_list(voices.map(voice => valley.carrier(voice)))}."
}

// There's nothing to add when everyone who speaks has it right.
fn outcome(valley: Valley, verdict: Verdict) -> Text? {
  instruction = verdict.instruction
  agreed = verdict.agreed else return "The {instruction.title}? There is only the wind."
  word = instruction.key_word(agreed, valley.seed)
  is_disputed = verdict.voices.any(voice => voice.wording != agreed)
  decision = if is_disputed { "They argue, and settle on “{word}”." } else { "Nobody doubts it." }

  if verdict.is_right() {
    return if is_disputed { decision } else { none }
  }

  "{decision} But {valley.name(founder)} said “{instruction.key_word(:original, valley.seed)}”."
}
