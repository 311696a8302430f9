// The five instructions, and how safe each one is.
import ../rules/instructions { Instruction }
import ../rules/standing { Standing, standing_of }
import ../rules/valley { Valley }
import ../rules/words { in_a_list }
import ./token { Token }

pub view Ledger(valley: Valley) {
  lost = Instruction.all.filter(it => standing_of(valley.family, it).is_lost())

  <ol class="ledger" aria-label="The five instructions">
    for instruction in Instruction.all {
      standing = standing_of(valley.family, instruction)
      <li class="thread-{instruction.name}" class.lost={standing.is_lost()}>
        <h2><Token instruction={instruction}/>{instruction.title}</h2>
        <i>{instruction.sentence(:original, valley.seed)}</i>
        <p class.alarm={standing.is_in_danger()}>{summary(valley, standing)}</p>
      </li>
    }
  </ol>
  if not lost.is_empty() {
    <p class="elegy" role="status">
      "Nobody and nothing has {in_a_list(lost.map(it => "the {it.title}"))} right any more, so the box will stay shut. "
      if lost.size == Instruction.all.size {
        "All five are lost. You can turn back time, or follow the family to its end."
      } else {
        "You can turn back time, or see how much of the rest gets through."
      }
    </p>
  }
}

fn summary(valley: Valley, standing: Standing) -> Text {
  if standing.is_lost() { return "Lost for good" }
  var parts = List<Text>()
  parts.push(match standing.knowers[..] {
    [] => "Nobody here"
    [only] =>
      "Only {valley.carrier(only)}, {valley.family.people[only.person].age(valley.family.year)}"
    else => "{standing.knowers.size} know it"
  })

  if standing.keepsakes > 0 {
    parts.push(standing.keepsakes.with_noun("keepsake", "keepsakes"))
  }

  if standing.pawned > 0 { parts.push("{standing.pawned} at the pawnshop") }
  if standing.away > 0 { parts.push("{standing.away} away") }
  if standing.mistaken > 0 { parts.push("{standing.mistaken} wrong") }
  parts.join(" · ")
}
