// The people of the valley, and the four houses that they live in.

pub const adult_age = 18
pub const old_age = 65

pub table Trade | gift: Str {
  farmer        | "never leaves the valley"
  weaver        | "can stitch samplers"
  fiddler       | "can make songs"
  smith         | "can engrave brass"
}

// Each house is one household, and teaches one trade to its apprentices.
pub table House | title: Str | trade: Trade {
  farm          | "Farm"     | :farmer
  mill          | "Mill"     | :weaver
  inn           | "Inn"      | :fiddler
  forge         | "Forge"    | :smith
}

pub table Nature | meaning: Str {
  sharp          | "never forgets"
  hardy          | "tends to live long"
  curious        | "is drawn to keepsakes"
  dreamy         | "forgets easily"
  restless       | "is apt to leave unless married"
}

pub type Sex = female | male
pub type Name = Text where it.size > 0
pub type Whereabouts = home(House) | away | dead(year: Int)

// A place on a scale of six, such as from the fairest hair to the darkest.
pub type Shade = Int where 0 <= it <= 5
pub data Looks { skin: Shade = 0, hair: Shade = 0, style: Shade = 0, cloth: Shade = 0 }

pub data Person {
  key id: Int = 0,
  name: Name,
  born: Int,
  whereabouts: Whereabouts,
  sex: Sex = :female,
  nature: Nature = :hardy,
  looks: Looks = Looks {},
  trade: Trade? = none,
  spouse: Int? = none,
  // The parent on the founder's side. The founder has none, and nor has anyone who married in.
  parent: Int? = none,
}

pub fn Person.age(self, year: Int) -> Int { year - @born }

pub fn Person.is_child(self, year: Int) -> Bool { @age(year) < adult_age }

pub fn Person.is_alive(self) -> Bool {
  claim result == (@whereabouts is :home(_) | :away)

  @whereabouts is not :dead(_)
}

// The dead, and those who have left the valley, belong to no household.
pub fn Person.house(self) -> House? {
  claim every house: House { (result == house) == (@whereabouts == :home(house)) }

  if @whereabouts is :home(house) { house } else { none }
}
