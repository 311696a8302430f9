import random
import ./family { Family }
import ./links { Loss }
import ./omens { Threat }
import ./people { House }
import ./samples { ada, ben, cora, dan, landmark, paces, small_family, someone }

// The links after five years, in each of 200 different futures.
fn futures(family: Family, omen: Omen) -> List<Link> {
  var links = List<Link>()
  for seed in 0..200 {
    var valley = Valley { seed, family }, rng = random.new(seed)
    valley.family.grow_older(5)
    wear_on(edit valley, omen, edit rng)
    links.extend(valley.family.links)
  }

  links
}

fn losses(links: [Link], id: Int) -> List<Loss> {
  links.filter(link => link.id == id).filter_map(link => link.ending?.loss)
}

fn pawnings(links: [Link], id: Int) -> Int {
  links.count(link => link.id == id and link.is_in_pawn())
}

test "a grown listener may forget what a child keeps" {
  var family = small_family()
  family.hand_on(paces, ben, :memory)
  family.hand_on(paces, cora, :memory)
  links = futures(family, Omen { threat: :calm })
  expect losses(links, 5).has(:forgotten) and losses(links, 6).is_empty()
}

test "plain memories never spread by themselves" {
  expect futures(small_family(), Omen { threat: :calm }).all(link => link.person == ada)
}

test "a song spreads to the children of its own house, and sometimes drifts" {
  var family = small_family()
  family.welcome(someone("Eve", 1752, :inn))
  family.hand_on(paces, ben, :song)
  caught = futures(family, Omen { threat: :calm }).filter(link => link.id > 5)
  expect caught.all(link => link.person == cora and link.form == :song)
  expect caught.any(link => link.wording == :original)
    and caught.any(link => link.wording == :slipped)
}

test "songs are forgotten only when new music comes" {
  var family = small_family()
  family.hand_on(paces, ben, :song)
  expect losses(futures(family, Omen { threat: :calm }), 5).is_empty()
  expect losses(futures(family, Omen { threat: :new_music }), 5).size > 40
}

test "fire takes samplers in its own house, and hard times take brass" {
  var family = small_family()
  family.hand_on(paces, ada, :sampler)
  family.hand_on(landmark, ada, :brass)
  fire = futures(family, Omen { threat: :fire, house: :farm })
  expect losses(fire, 5).count(loss => loss == :burned) > 100 and pawnings(fire, 6) < 10
  expect losses(fire, 6).is_empty()
  expect not losses(futures(family, Omen { threat: :fire, house: :inn }), 5).has(:burned)
  expect pawnings(futures(family, Omen { threat: :hard_times }), 6) > 60
}

test "a child who reads a keepsake has its exact words" {
  var family = small_family()
  family.hand_on(paces, ada, :sampler)
  learned = futures(family, Omen { threat: :calm }).filter(link => link.id > 5)
  expect learned.size > 0 and learned.all(link => link.person == cora and link.wording == :original)
}

test "the chronicle says what a child picked up, even from a singer too young to give a talk" {
  var family = small_family()
  family.hand_on(paces, family.welcome(someone("Eve", 1755, :farm)), :song)
  family.hand_on(landmark, ada, :brass)

  var stories = Set<(Text, Text)>()
  for seed in 0..50 {
    var valley = Valley { seed: 0, family }, rng = random.new(seed)
    spread(edit valley, edit rng)
    learned = valley.family.links[family.links.size..]
    expect valley.chronicle.size == learned.size
    for i, link in learned {
      stories.add((valley.chronicle[i].text, valley.key_word(link)))
    }
  }

  expect stories == Set<(Text, Text)>.of([
    ("Cora caught the song of the Paces from Eve.", "forty"),
    ("Eve sang “forty”, but Cora heard “fourteen”.", "fourteen"),
    ("Cora puzzled out the Landmark from Ada’s brass.", "well"),
    ("Eve puzzled out the Landmark from Ada’s brass.", "well"),
  ])
}

test "a sampler that was carried is burned, neglected and puzzled out in its new house alone" {
  var family = small_family()
  eve = family.welcome(someone("Eve", 1752, :inn))
  family.hand_on(paces, ada, :sampler)
  family.take_to(5, :shelf(:inn))
  expect not losses(futures(family, Omen { threat: :fire, house: :farm }), 5).has(:burned)
  expect losses(futures(family, Omen { threat: :fire, house: :inn }), 5).size > 100

  calm = futures(family, Omen { threat: :calm })
  expect Set.of(calm.filter(it => it.id > 5).map(it => (it.person, it.house)))
    == Set.of([(eve, House.inn)])
  expect losses(calm, 5).size < 20
  family.take_to(5, :shelf(:mill))
  expect losses(futures(family, Omen { threat: :calm }), 5).size > 35
}

test "brass in pawn teaches nobody, and comes to no harm" {
  var family = small_family()
  family.hand_on(paces, ada, :brass)
  family.take_to(5, :pawnshop)
  links = futures(family, Omen { threat: each(Threat.all) })
  expect links.filter(it => it.id >= 5) == List.filled(200, family.links[5])
}
