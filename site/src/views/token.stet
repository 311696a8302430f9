// The small round badge that stands for an instruction.
import icons { Icon }
import ../rules/instructions { Instruction }
import ../rules/links { Link }

pub view Token(instruction: Instruction, is_wrong: Bool = false, is_sung: Bool = false) {
  <span
    class="token thread-{instruction.name}"
    class.wrong={is_wrong}
    class.sung={is_sung}
    aria-hidden="true"
  >
    match instruction {
      :landmark => <Icon name={icons.map_pin}/>
      :paces => <Icon name={icons.footprints}/>
      :stone => <Icon name={icons.mountain}/>
      :dial => <Icon name={icons.clock_2}/>
      :knock => <Icon name={icons.hand}/>
    }
  </span>
}

pub view LinkToken(link: Link) {
  <Token
    instruction={link.instruction}
    is_wrong={link.wording != :original}
    is_sung={link.form == :song}
  />
}
