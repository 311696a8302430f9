// Names for the family. The first names run from the fashions of 1720 to those of 2060.
import ./people { Name, Person, Sex }

const women = """
  Agnes Hester Prudence Dorcas Tabitha Mercy Judith Patience Susannah Keziah Martha Bridget Lydia
  Phoebe Honor Dinah Eliza Harriet Louisa Matilda Jemima Selina Emma Clara Adelaide Flora Edith
  Mabel Ethel Nellie Ida Winifred Olive Ivy Vera Hilda Doris Peggy Joan Audrey Rita Maureen Sylvia
  Carol Denise Anita Tracy Nadia Gemma Priya Holly Zoe Amara Freya Maya Isla Leila Willow Esme
  Juno Nova Wren Sana Lyra
  """

const men = """
  Josiah Amos Caleb Ezra Barnaby Silas Gideon Enoch Tobias Jethro Nathan Reuben Abel Isaac Samuel
  Giles Edmund Henry Jasper Edwin Alfred Walter Albert Ernest Percy Herbert Arthur Wilfred Cecil
  Sidney Stanley Harold Leslie Norman Dennis Roy Alan Keith Graham Colin Trevor Neil Marcus Dean
  Ravi Craig Jamie Omar Liam Callum Theo Idris Finn Kofi Arlo Mateo Kai Rowan Zane Emil Otis Jude
  Atlas Orion
  """

const surnames =
  "Ashby Thorne Fairweather Holloway Penhale Larkin Marsh Winslow Quill Garland Hartley Rook"

// Picks a name of its time. It avoids those of the living, and prefers one that's new to the
// family. A `rank` of 0 gives the best fit, 1 the next best, and so on.
pub fn first_name(people: [Person], sex: Sex, born: Int, rank: Int) -> Name {
  names = split(if sex == :female { women } else { men })
  in_fashion = (born - 1720) * names.size / 340
  ranked = List.filled_by(names.size, i => {
    namesakes = people.filter(person => person.name == names[i])
    (namesakes.any(person => person.is_alive()), 20 * namesakes.size + (i - in_fashion).abs(), i)
  })

  (_, _, chosen) = ranked.sorted()[rank]
  names[chosen]
}

pub fn surname(seed: Int) -> Text {
  names = split(surnames)
  names[seed.floor_mod(names.size)]
}

fn split(names: Str) -> List<Text> { names.words().list().map(word => Text(word)) }
