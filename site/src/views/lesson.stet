// The offer of a lesson beside one instruction at a return, and who taught whom once it's taken.
import icons { Icon }
import ../rules/game { Game }
import ../rules/instructions { Instruction }
import ../rules/lesson { Talk }
import ../rules/valley { Valley }
import ../rules/words { in_a_list }
import ../session
import ./offer { OfferButton }

pub view Lesson(game: Game, instruction: Instruction) {
  offered = game.offer(instruction)
  taught = game.lesson.filter(it => game.valley.family.links[it.source].instruction == instruction)

  if offered.is_empty() and taught.is_empty() { return }

  // This takes the focus when a button in it goes away.
  <div class="lesson" tabindex="-1">
    <p role="status">{who_taught_whom(game.valley, taught)}</p>
    if taught.is_empty() {
      <OfferButton class="offer" on.click={session.play(:teach(instruction))}>
        <Icon name={icons.sparkles}/>"Teach {pupils(game.valley, offered)} the {instruction.title}"
      </OfferButton>
    } else {
      <button class="ghost small" on.click={session.undo()}>
        <Icon name={icons.undo_2}/>"Undo"
      </button>
    }
  </div>
}

fn pupils(valley: Valley, talks: [Talk]) -> Text {
  in_a_list(talks.map(it => valley.name(it.child)))
}

// Each teller has a sentence.
fn who_taught_whom(valley: Valley, talks: [Talk]) -> Text {
  var sentences = List<Text>()
  for source in Set.of(talks.map(it => it.source)) {
    link = valley.family.links[source]
    children = pupils(valley, talks.filter(it => it.source == source))
    sentences.push("{valley.carrier(link)} taught {children} the {link.instruction.title}.")
  }

  sentences.join(" ")
}
