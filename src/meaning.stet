// What the clues mean, for a car that's `spot` meters from kilometer 0. Only claims use these, and
// they share no code with the functions that they judge.
import ../share/clues { Fact }
import ../share/finding { Clash }
import ../share/road { Direction, Km, Landmark, Stretch }

// How many meters the car has driven since `km`. It's negative if that's still ahead.
pub spec fn meters_past(km: Km, direction: Direction, spot: Int) -> Int {
  if direction is :up { spot - km.units * 100 } else { km.units * 100 - spot }
}

pub spec fn is_on_side(landmark: Landmark, direction: Direction) -> Bool {
  landmark.sides != (if direction is :up { :down } else { :up })
}

pub spec fn can_join(landmark: Landmark, direction: Direction) -> Bool {
  landmark.entrance is some(sides) and sides != (if direction is :up { :down } else { :up })
}

pub spec fn is_true_at(fact: Fact, direction: Direction, spot: Int) -> Bool {
  match fact {
    :landmark(landmark, relation, within) => {
      past = meters_past(landmark.km, direction, spot)
      gap = if relation is :ahead { -past } else { past }
      is_near = if within is some(limit) { gap < limit.units * 100 } else { true }
      is_way_in = relation is not :joined or can_join(landmark, direction)
      is_on_side(landmark, direction) and is_way_in and gap > 0 and is_near
    }
    :post(km) => -500 < meters_past(km, direction, spot) < 500
    :remark(_) => true
  }
}

pub spec fn is_inside(stretch: Stretch, spot: Int) -> Bool {
  stretch.low.units * 100 < spot < stretch.high.units * 100
}

// Whether the car could be there: on the highway, with every clue true.
pub spec fn is_possible(extent: Stretch, direction: Direction, facts: [Fact], spot: Int) -> Bool {
  is_inside(extent, spot) and every fact in facts { is_true_at(fact, direction, spot) }
}

// Whether both clues are true at some spot on the highway.
pub spec fn can_agree(extent: Stretch, direction: Direction, first: Fact, second: Fact) -> Bool {
  any spot: Int {
    is_inside(extent, spot)
      and is_true_at(first, direction, spot)
      and is_true_at(second, direction, spot)
  }
}

pub spec fn is_plausible(extent: Stretch, direction: Direction, fact: Fact) -> Bool {
  can_agree(extent, direction, fact, fact)
}

// A clue that's true nowhere is blamed alone, so that it doesn't cast doubt on every other clue.
pub spec fn is_real_clash(
  extent: Stretch,
  direction: Direction,
  facts: [Fact],
  clash: Clash,
) -> Bool {
  match clash {
    :alone(at) => 0 <= at < facts.size and not is_plausible(extent, direction, facts[at])
    :pair(first, second) => 0 <= first < second < facts.size
      and is_plausible(extent, direction, facts[first])
      and is_plausible(extent, direction, facts[second])
      and not can_agree(extent, direction, facts[first], facts[second])
  }
}

// Whether a patrol that joins here has the whole stretch in front of it.
pub spec fn leads_into(landmark: Landmark, direction: Direction, stretch: Stretch) -> Bool {
  can_join(landmark, direction)
    and (if direction is :up { landmark.km <= stretch.low } else { landmark.km >= stretch.high })
}

// Whether the answer to "Have you passed it?" isn't known yet, and the caller could give one.
pub spec fn is_open_question(landmark: Landmark, direction: Direction, stretch: Stretch) -> Bool {
  is_on_side(landmark, direction) and is_inside(stretch, landmark.km.units * 100)
}

// Whether the driver could have joined here, and now be somewhere in the stretch.
pub spec fn could_have_joined(landmark: Landmark, direction: Direction, stretch: Stretch) -> Bool {
  any spot: Int {
    is_inside(stretch, spot) and is_true_at(Fact.landmark(landmark, :joined, none), direction, spot)
  }
}

// Whether a clue says that they joined at or passed a landmark.
pub spec fn has_one_behind(facts: [Fact]) -> Bool {
  any fact in facts { fact is :landmark(_, :joined | :passed, _) }
}

// Whether a clue has the driver on the highway before this landmark. If none does, they may have
// joined after it, and then they haven't passed it, though it isn't ahead of them.
pub spec fn joined_before(landmark: Landmark, direction: Direction, facts: [Fact]) -> Bool {
  any fact in facts {
    fact is :landmark(earlier, relation, _)
      and relation is not :ahead
      and meters_past(earlier.km, direction, landmark.km.units * 100) > 0
  }
}

// How many tenths of a kilometer are left after the less helpful answer.
pub spec fn worst_case(landmark: Landmark, stretch: Stretch) -> Int {
  max(landmark.km.units - stretch.low.units, stretch.high.units - landmark.km.units)
}
