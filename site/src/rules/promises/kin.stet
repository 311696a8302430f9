// What's claimed of couples, parents and children, whichever move is made.
import ../family { Family }
import ../people { Person }

// A child records only the parent on the founder's side. The other is whoever that one married.
pub spec fn is_parent_of(adult: Person, child: Person) -> Bool {
  child.parent is some(id) and (id == adult.id or adult.spouse == id)
}

// A child who lived with a parent still does, unless the child has come of age or taken up a trade,
// or one of them has died.
pub spec fn parts_no_child(before: Family, after: Family) -> Bool {
  before.people.size <= after.people.size and every parent in before.people {
    every child in before.people {
      (parent_now, child_now) = (after.people[parent.id], after.people[child.id])
      if is_parent_of(parent, child)
          and child.whereabouts is :home(_)
          and child.whereabouts == parent.whereabouts {
        child_now.whereabouts == parent_now.whereabouts
          or after.year - child.born >= 18
          or child_now.trade is not none
          or child_now.whereabouts is :dead(_)
          or parent_now.whereabouts is :dead(_)
      }
    }
  }
}

// The married are grown, and share a house while they both live. A parent has married, or is too
// old to. So neither a wedding nor an apprenticeship can take a parent away.
pub spec fn has_settled_parents(family: Family) -> Bool {
  every person in family.people {
    (if person.spouse is some(id) {
      theirs = family.people[id].whereabouts
      family.year - person.born >= 18
        and person.whereabouts != :away
        and (person.whereabouts == theirs or person.whereabouts is :dead(_) or theirs is :dead(_))
    })
      and if person.parent is some(id) {
        family.people.get(id) is some(parent)
          and (parent.spouse is not none or family.year - parent.born > 40)
      }
  }
}
