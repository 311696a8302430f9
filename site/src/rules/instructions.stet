// The founder's five instructions, and the ways in which their words can go wrong.

// They're in the order in which the last gathering has to follow them.
pub table Instruction | title: Str | opening: Str            | closing: Str {
  landmark            | "Landmark" | "Begin at the old "     | "."
  paces               | "Paces"    | "Walk "                 | " paces east."
  stone               | "Stone"    | "Dig by the "           | " stone."
  dial                | "Dial"     | "Turn the dial to the " | "."
  knock               | "Knock"    | "Knock "                | " on the lid."
}

// Which words someone has. Only the original ones open the box.
pub type Wording = original | slipped | garbled

// Mishearing always changes the words, and never stumbles back on the right ones.
pub fn Wording.misheard(self) -> Wording {
  claim result != self and result != :original

  if self == :slipped { :garbled } else { :slipped }
}

fn sound_alikes(instruction: Instruction) -> List<Text> {
  match instruction {
    :landmark => ["well", "bell", "wall"]
    :paces => ["forty", "fourteen", "thirty"]
    :stone => ["gray", "great", "green"]
    :dial => ["hare", "bear", "pear"]
    :knock => ["twice", "thrice", "once"]
  }
}

// The one word that matters. The seed decides which of three the founder really said.
pub fn Instruction.key_word(self, wording: Wording, seed: Int) -> Text {
  original = seed.floor_div(3.pow(Int(self))).floor_mod(3)
  sound_alikes(self)[(original + Int(wording)) % 3]
}

pub fn Instruction.sentence(self, wording: Wording, seed: Int) -> Text {
  "{@opening}{@key_word(wording, seed)}{@closing}"
}
