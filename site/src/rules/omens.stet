// What each decade holds in store. The player hears of it before choosing.
import random
import ./family { first_year }
import ./people { House }

pub type Threat = calm | fever | fire | hard_times | exodus | new_music

// Fever and fire strike only at `house`. The other threats reach the whole valley.
pub data Omen { headline: Text = "", threat: Threat, house: House = :farm }

const history: List<(Threat, Text)> = [
  (:calm, "The comet fades, and grass grows over the box."),
  (:calm, "A turnpike road comes over the hill."),
  (:calm, "The harvests are good."),
  (:exodus, "The recruiting sergeant beats his drum."),
  (:fire, "Three summers go by without rain."),
  (:hard_times, "There is a year without a summer."),
  (:calm, "Navvies are digging a canal."),
  (:fever, "Cholera travels up the canal."),
  (:hard_times, "The potatoes blacken in the ground."),
  (:exodus, "There is talk of gold overseas."),
  (:fire, "The new railway throws sparks."),
  (:calm, "A schoolhouse opens by the bridge."),
  (:fever, "Scarlet fever shuts the school."),
  (:exodus, "The city’s factories are hiring."),
  (:calm, "A motor car frightens the geese."),
  (:fever, "The soldiers bring influenza home."),
  (:new_music, "Every parlor has a wireless."),
  (:hard_times, "The bank in town locks its doors."),
  (:fire, "Bombers drone over the valley."),
  (:new_music, "Television aerials sprout from the roofs."),
  (:exodus, "The young ones all want to be somewhere else."),
  (:calm, "Someone has painted the bridge orange."),
  (:hard_times, "The quarry closes."),
  (:calm, "The telephone line whistles and hums."),
  (:new_music, "Everyone is wearing earphones."),
  (:exodus, "Nobody local can afford a cottage."),
  (:fever, "A new sickness circles the world."),
  (:fire, "The moor is as dry as tinder."),
  (:hard_times, "Floods take the low fields."),
  (:calm, "The telescopes have found the comet again."),
]

// `year` is the one in which a decade starts, from 1760 to 2050.
pub fn omen_for(seed: Int, year: Int) -> Omen {
  (threat, headline) = history[(year - first_year) / 10]
  var rng = random.stream(seed, -year)
  Omen { headline, threat, house: House.all[rng.below(House.all.size)] }
}

pub fn Omen.strikes(self, threat: Threat, house: House?) -> Bool {
  @threat == threat and house == @house
}

pub fn Omen.warning(self) -> Text? {
  match @threat {
    :calm => none
    :fever => "Fever threatens everyone at the {@house.title}."
    :fire => "Fire threatens any sampler at the {@house.title}."
    :hard_times => "Brass is likely to be pawned."
    :exodus => "The young and unmarried are likely to leave."
    :new_music => "Old songs are likely to be forgotten."
  }
}
