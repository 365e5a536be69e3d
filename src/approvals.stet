// Decides which approvals stand in a proposal, and what's left to check.
import json { Json }
import server/row_ids
import ./layouts { Join, Layout }
import ./parts { Car }
import ./pins { Pin }

// `about` is a part, or the two sides of a join. `depends_on` has any other parts that the engineer
// relied on. `proposal_id` is where it was given.
pub data Approval {
  id: Int,
  engineer_id: Int,
  proposal_id: Int,
  about: List<Pin>,
  depends_on: List<Pin>,
  is_withdrawn: Bool = false,
}

pub Approval is Json { skip is_withdrawn }

// Nothing is ever deleted, so a repeated reply may always show these.
pub Approval is row_ids.Searchable {
  skip about
  skip depends_on
}

// The approval hasn't been withdrawn, and the car has every revision that its engineer saw.
pub spec fn is_in_force(approval: Approval, car: Car) -> Bool {
  not approval.is_withdrawn
    and (every pin in approval.about { car.get(pin.position)?.revision == pin.revision })
    and every pin in approval.depends_on { car.get(pin.position)?.revision == pin.revision }
}

pub fn Approval.stands_in(self, car: Car) -> Bool {
  claim result == is_in_force(self, car)

  not @is_withdrawn and @about.all(pin => pin.is_in(car)) and @depends_on.all(pin => pin.is_in(car))
}

// The harm: an approval that was given in the car `seen` stands in a car where a part that its
// engineer named is another revision, or is gone. It's also never lost while they're all the same.
pub proof fn it_stands_for_just_what_was_seen(
  approval: Approval,
  about: [Text],
  depends_on: [Text],
  seen: Car,
  car: Car,
) {
  require pins.is_exactly(approval.about, seen, about)
  require pins.is_exactly(approval.depends_on, seen, depends_on)

  claim approval.stands_in(car)
    == (not approval.is_withdrawn and every position in about + depends_on {
      car.get(position)?.revision == seen[position].revision
    })
}

pub fn standing(all: [Approval], car: Car) -> List<Approval> {
  claim every approval: Approval {
    result.has(approval) == (all.has(approval) and is_in_force(approval, car))
  }

  all.filter(approval => approval.stands_in(car))
}

// Returns the positions whose parts have no approval of their own. A join's doesn't count.
pub fn unchecked_parts(all: [Approval], car: Car) -> List<Text> {
  claim every position: Text {
    result.has(position)
      == (car.has(position) and not any approval in all {
        is_in_force(approval, car) and approval.about is [pin] and pin.position == position
      })
  }

  car.keys().filter(position => not all.any(approval => {
    approval.about is [pin] and pin.position == position and approval.stands_in(car)
  }))
}

// The approval is about the two revisions that meet at this join, in either order.
spec fn is_about_join(approval: Approval, car: Car, join: Join) -> Bool {
  first = car.get(join.first) else return false
  second = car.get(join.second) else return false
  one = Pin { position: join.first, revision: first.revision }
  other = Pin { position: join.second, revision: second.revision }
  approval.about is [a, b] and ((a == one and b == other) or (a == other and b == one))
}

// A join with an empty side isn't there to check.
pub fn unchecked_joins(all: [Approval], layout: Layout, car: Car) -> List<Join> {
  claim every join: Join {
    result.has(join)
      == (layout.joins.has(join)
        and car.has(join.first)
        and car.has(join.second)
        and not any approval in all {
          is_in_force(approval, car) and is_about_join(approval, car, join)
        })
  }

  layout.joins.filter(join => {
    car.has(join.first) and car.has(join.second) and not all.any(approval => {
      approval.about is [a, b]
        and join.is_between(a.position, b.position)
        and approval.stands_in(car)
    })
  })
}

// The harm: a part that's new since every approval was given reaches the road with a join that
// nobody is asked to check.
pub proof fn a_new_part_is_never_waved_through(
  all: [Approval],
  layout: Layout,
  car: Car,
  join: Join,
) {
  require layout.joins.has(join), car.has(join.first), car.has(join.second)
  require every approval in all {
    every pin in approval.about { pin.revision != car[join.first].revision }
  }
    or every approval in all {
      every pin in approval.about { pin.revision != car[join.second].revision }
    }

  claim unchecked_joins(all, layout, car).has(join)
}
