// A button for one of the player's choices.
import ../rules/choices { Choice, refusal }
import ../rules/game { Game }
import ../session

// If the choice would be refused, the button is disabled and says why.
pub view Offer(game: Game, choice: Choice, children: view(), ...button) {
  why_not = refusal(game.valley.family, choice)

  <OfferButton
    disabled={not game.can_afford(choice) or why_not is not none}
    on.click={session.play(:choose(choice))}
    ...
  >
    children()
    if why_not is some(why) { <small>"({why.reason})"</small> }
  </OfferButton>
}

// How every offer looks, including the lesson's, which isn't a choice.
pub view OfferButton(children: view(), ...button) {<button ...>children()</button>}

pub fn is_allowed(game: Game, choice: Choice) -> Bool {
  refusal(game.valley.family, choice) is none
}
