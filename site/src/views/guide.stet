// The buttons that explain the game, and that give it up for another.
import icons { Icon }
import widgets/dialog
import ../rules/choices { apprentice_age, last_wedding_age, listening_age, shelf_size, telling_age }
import ../rules/game { choices_a_decade }
import ../rules/links { Form }
import ../rules/pawnshop { pawn_years }
import ../rules/people { adult_age }
import ../session
import ./fireside { merits }
import ./token { Token }

pub view Guide() {
  var is_open = false

  <button
    class="ghost icon"
    aria-label="How to play"
    data-tip="How to play"
    on.click={@is_open = true}
  >
    <Icon name={icons.book_open}/>
  </button>
  if @is_open {
    <dialog.Dialog class="guide" aria-label="The rules" on.close={@is_open = false}>
      <h2 tabindex="-1" autofocus>"Keeping five instructions alive"</h2>
      <p>
        "You have {choices_a_decade} choices in each decade. Pick a person or a keepsake to see theirs."
      </p>
      <ul>
        <li>
          <b>"Talks. "</b>
          "One person learns one instruction, from a teller or a keepsake in the same house."
        </li>
        <li>
          <b>"Apprenticeships. "</b>
          "A child of {apprentice_age} or more goes to live at a house, and takes up its trade."
        </li>
        <li>
          <b>"Weddings. "</b>
          "From {adult_age} to {last_wedding_age}, a wedding keeps someone in the valley and brings children. Older people can simply move house, with their spouse and any of their children at home who are under {adult_age} and have no trade."
        </li>
        <li>
          <b>"Crafts. "</b>
          "A grown fiddler, weaver or smith can make something of an instruction that they know."
        </li>
      </ul>
      <h3 class="eyebrow">"How things are kept, and lost"</h3>
      <ul>
        for form in Form.all { <li><b>"A {form.name}. "</b>{merits(form)}</li> }
      </ul>
      <p class="legend">
        <Token instruction={:paces}/>
        "known"
        <Token instruction={:paces} is_sung={true}/>
        "sung"
        <Token instruction={:paces} is_wrong={true}/>
        "wrong words"
      </p>
      <h3 class="eyebrow">"Looking after keepsakes"</h3>
      <ul>
        <li>
          <b>"Carrying. "</b>
          "Keepsakes stay behind when people move, and don’t last long in an empty house. One choice carries any of one house’s keepsakes to another. Someone of {adult_age} or over must live there, and its shelf of {shelf_size} needs room for them all, and nothing like any of them."
        </li>
        <li>
          <b>"Redeeming. "</b>
          "Pawned brass waits at the pawnshop, where it teaches nobody, and is sold after {pawn_years} years. Until then, one choice brings one piece to a house, on the same terms."
        </li>
        <li>
          <b>"Giving away. "</b>
          "This makes room, or gets rid of wrong words, and uses no choice. The keepsake is lost for good, but those who learned from it keep what they know."
        </li>
      </ul>
      <h3 class="eyebrow">"When the comet returns"</h3>
      <p>
        "Everyone in the valley says what they know, and the most voices win, right or wrong. Keepsakes don’t speak, so someone has to have studied them. A talk can put wrong words right."
      </p>
      <p>
        "At each of the first three returns, you may pick one instruction for the children to get by heart. It uses no choice. Those of {listening_age} to {adult_age - 1} learn the agreed words, right or wrong, in place of any others. Each learns from the eldest in their own house who said or sang them, and who must be {telling_age} or over."
      </p>
      <button class="primary" on.click={@is_open = false}>"Back to the valley"</button>
    </dialog.Dialog>
  }
}

pub view StartOver() {
  <button
    class="ghost icon"
    aria-label="Start over"
    data-tip="Start over"
    on.click={session.start_over()}
  >
    <Icon name={icons.rotate_ccw}/>
  </button>
}
