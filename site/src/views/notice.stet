// The screen for a saved story that can't be opened.
import ../rules/names { surname }
import ../session
import ./hillside { EmptyHillside }

pub view Notice() {
  <EmptyHillside>
    if session.found is :other_rules(seed) {
      <h1>"Your saved story was played under other rules."</h1>
      <p class="lead">
        "The same choices might tell a different story in this edition of the game, so it can’t be opened. "
        "It stays saved until you begin again, with the same {surname(seed)} family, no. {seed}."
      </p>
    } else {
      <h1>"Your saved story can’t be read."</h1>
      <p class="lead">
        "It may have been damaged. It stays saved until you begin again, with a new family."
      </p>
    }
    <button class="primary" on.click={session.begin_again()}>"Begin again"</button>
  </EmptyHillside>
}
