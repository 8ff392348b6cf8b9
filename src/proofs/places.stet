// The lemmas behind the claims in places.stet.

part of places

proof fn agreed_order_is_kept(lines: Lines, bunches: [Bunch], leader: Boat, follower: Boat) {
  require are_in_order(lines, bunches)
  require puts_ahead(lines.a, leader, follower), puts_ahead(lines.b, leader, follower)
  require any bunch in bunches { bunch.confirms(leader) }
  require any bunch in bunches { bunch.confirms(follower) }
  claim is_before(bunches, leader, follower)
  claim stays_ahead(place_in_race(bunches, leader), place_in_race(bunches, follower))

  early = bunches.find_where(bunch => bunch.confirms(leader)) else return
  late = bunches.find_where(bunch => bunch.confirms(follower)) else return
  front = bunches[early].confirmed.first_where(each => each.boat == leader) else return
  back = bunches[late].confirmed.first_where(each => each.boat == follower) else return
  prove is_ahead(front, back)
  order_is_scored(bunches, leader, follower)
}

pub proof fn order_is_scored(bunches: [Bunch], leader: Boat, follower: Boat) {
  require is_before(bunches, leader, follower)
  claim stays_ahead(place_in_race(bunches, leader), place_in_race(bunches, follower))

  early = bunches.find_where(bunch => bunch.confirms(leader)) else return
  late = bunches.find_where(bunch => bunch.confirms(follower)) else return
  front = bunches[early].confirmed.first_where(each => each.boat == leader) else return
  back = bunches[late].confirmed.first_where(each => each.boat == follower) else return
  if early == late {
    order_inside(bunches[early].confirmed, front, back)
  } else {
    stays_inside(bunches[early].confirmed, front)
    stays_inside(bunches[late].confirmed, back)
    later_bunch_is_behind(bunches, early, late)
  }
}

// Whoever is ahead of the leader is ahead of the follower too, and so is the leader itself.
proof fn order_inside(boats: [Confirmed], front: Confirmed, back: Confirmed) {
  require boats.has(front), boats.has(back), is_ahead(front, back)
  claim boats.count(other => is_ahead(other, front)) < boats.count(other => is_ahead(other, back))
  claim boats.count(other => is_ahead(back, other)) < boats.count(other => is_ahead(front, other))
}

proof fn stays_inside(boats: [Confirmed], this: Confirmed) {
  require boats.has(this)
  claim boats.count(other => is_ahead(other, this)) < boats.size
  claim boats.count(other => is_ahead(this, other)) < boats.size
}

proof fn later_bunch_is_behind(bunches: [Bunch], early: Int, late: Int) {
  require 0 <= early < late < bunches.size
  claim bunches[..early].sum(bunch => bunch.fewest_finishers()) + bunches[early].fewest_finishers()
    <= bunches[..late].sum(bunch => bunch.fewest_finishers())
  claim bunches[..early].sum(bunch => bunch.most_finishers()) + bunches[early].most_finishers()
    <= bunches[..late].sum(bunch => bunch.most_finishers())
}

pub spec fn are_sound(bunches: [Bunch], boat_count: Int) -> Bool {
  are_separate(bunches) and every bunch in bunches { is_sound(bunch, boat_count) }
}

pub proof fn places_are_possible(bunches: [Bunch], boat_count: Size, boat: Boat) {
  require are_sound(bunches, boat_count)
  claim is_possible(place_in_race(bunches, boat), boat_count)

  at = (bunches.find_where(bunch => bunch.confirms(boat))
      else bunches.find_where(bunch => bunch.doubtful.has(boat)))
    else return
  bunch = bunches[at]
  if bunch.confirmed.first_where(each => each.boat == boat) is some(this) {
    ahead_or_behind(bunch.confirmed, this)
  }

  sum_le(bunches[..at], each => each.fewest_finishers(), each => each.most_finishers())
  finishers_are_entrants(bunches, boat_count)
}

// No boat is both ahead of this one and behind it, and it's neither of those itself.
proof fn ahead_or_behind(boats: [Confirmed], this: Confirmed) {
  claim boats.count(other => is_ahead(other, this))
      + boats.count(other => is_ahead(this, other))
      + Int(boats.has(this))
    <= boats.size
}

// The bunches can't have more finishers than there are boats, since no boat is in two.
proof fn finishers_are_entrants(bunches: [Bunch], boat_count: Size) {
  require are_sound(bunches, boat_count)
  claim bunches.sum(each => each.most_finishers()) <= boat_count

  held_boats_differ(bunches, boat_count)
  pigeonhole_in_range(held_boats(bunches), boat => boat, 0, boat_count)
}

spec fn held_boats(bunches: [Bunch]) -> [Boat] {
  last = bunches.last() else return []
  held_boats(bunches[..bunches.size - 1]) + last.confirmed.map(each => each.boat) + last.doubtful
}

proof fn held_boats_differ(bunches: [Bunch], boat_count: Size) {
  require are_sound(bunches, boat_count)
  claim held_boats(bunches).all_distinct(boat => boat)
  claim every boat in held_boats(bunches) {
    boat < boat_count and any bunch in bunches { bunch.holds(boat) }
  }

  claim bunches.sum(each => each.most_finishers()) <= held_boats(bunches).size

  last = bunches.last() else return
  earlier = bunches[..bunches.size - 1]
  held_boats_differ(earlier, boat_count)
  prove every boat in held_boats(earlier) { not last.holds(boat) }
}
