// Traces an instruction from any of its surviving carriers back to the founder.
import extra/zoomable { Zoomable }
import ../art/buildings { Keepsake }
import ../art/figure { Cameo }
import ../art/weave { Weave }
import ../rules/instructions { Instruction }
import ../rules/links { Loss }
import ../rules/lookups { chain, last_lost }
import ../rules/valley { Valley }
import ./token { Token }

table fate(loss: Loss) -> Str {
  :died       => "died"
  :forgotten  => "forgot it"
  :replaced   => "learned other words"
  :burned     => "burned"
  :rotted     => "was eaten by moths"
  :sold       => "was sold"
  :given_away => "was given away"
}

pub view Threads(valley: Valley) {
  var shown = Instruction.landmark

  <div class="threads thread-{@shown.name}">
    <div class="row" role="group" aria-label="Instruction">
      for instruction in Instruction.all {
        <button aria-pressed={instruction == @shown} on.click={@shown = instruction}>
          <Token instruction={instruction}/>"The {instruction.title}"
        </button>
      }
    </div>
    <Thread key={@shown} valley={valley} instruction={@shown}/>
  </div>
}

view Thread(valley: Valley, instruction: Instruction) {
  var picked: Int? = none

  survivors =
    valley.family.links.filter(link => link.instruction == instruction and link.survives())
  end = survivors.first_where(link => link.id == @picked)
    else survivors.last()
    else last_lost(valley.family, instruction)
    else return
  traced = chain(valley.family, end.id)

  <Zoomable label="The thread of the {instruction.title}">
    <Weave valley={valley} instruction={instruction} traced={traced}/>
  </Zoomable>
  <div class="row survivors">
    if end.ending is some(ending) {
      "The thread broke in {ending.year}, when {valley.carrier(end)} {fate(ending.loss)}."
    } else {
      "Trace it to"
      for link in survivors {
        <button aria-pressed={link.id == end.id} on.click={@picked = link.id}>
          {valley.carrier(link)}
        </button>
      }
    }
  </div>
  <ol class="chain">
    for link in traced {
      <li>
        if link.form.is_keepsake {
          <Keepsake form={link.form}/>
        } else {
          <Cameo person={valley.family.people[link.person]} year={link.year}/>
        }
        <span>
          "{valley.carrier(link)}{if link.form == :song { " ♪" } else { "" }} "
          <small>"{link.house.title}, {link.year}"</small>
        </span>
      </li>
    }
  </ol>
}
