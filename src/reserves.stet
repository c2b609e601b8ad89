// Promotes reserves into a lineup's holes.
//
// Filling one hole at a time could spend a versatile reserve on a hole that another could fill, and
// leave a second hole with nobody. So this takes the reserves from the best down, and lets each one
// move those who were promoted before to other holes. That's bipartite matching by augmenting
// paths, which fills as many holes as can be filled, with the highest total rating.
import ./player { Position, Squad, can_play, is_real }

// For each slot of a lineup, the id of its player, or none for a hole.
pub type Picks = List<Int?>

// Whoever is picked is in the squad, can play there, and is picked only once.
pub spec fn is_legal(squad: Squad, positions: [Position], picks: [Int?]) -> Bool {
  picks.size == positions.size
    and (every i in 0..picks.size {
      if picks[i] is some(id) { can_play(squad, id, positions[i]) }
    })
    and (every i in 0..picks.size {
      every j in 0..picks.size {
        if i != j and picks[i] is not none { picks[i] != picks[j] }
      }
    })
}

pub spec fn rating_of(squad: Squad, id: Int) -> Int {
  if squad.get(id) is some(member) { member.rating } else { 0 }
}

// Of two with the same rating, the one who was entered first has the lower id.
pub spec fn outranks(squad: Squad, id: Int, other: Int) -> Bool {
  rating_of(squad, id) > rating_of(squad, other)
    or (rating_of(squad, id) == rating_of(squad, other) and id < other)
}

pub fn promote(squad: Squad, positions: [Position], edit picks: Picks) {
  proved require is_legal(squad, positions, picks)
  claim is_legal(squad, positions, picks)

  // Only holes change, and only to real players.
  claim every i in 0..picks.size {
    if (old picks)[i] is not none {
      picks[i] == (old picks)[i]
    } else if picks[i] is some(id) {
      is_real(squad, id)
    }
  }

  // Any hole that a reserve who's left out could have filled went to someone who outranks them.
  claim every id, _ in squad {
    every i in 0..picks.size {
      if is_real(squad, id)
          and not picks.has(some(id))
          and (old picks)[i] is none
          and can_play(squad, id, positions[i]) {
        picks[i] is some(chosen) and outranks(squad, chosen, id)
      }
    }
  }

  // The slots that can't change: the starters', and those that a search has found no way out of.
  var settled = picks.map(pick => pick is not none)
  ranked = best_first(squad)
  for rank, id in ranked {
    invariant every i in 0..picks.size {
      if (old picks)[i] is not none {
        settled[i] and picks[i] == (old picks)[i]
      } else if picks[i] is some(chosen) {
        ranked[..rank].has(chosen)
      }
    }

    invariant every done in 0..rank {
      picks.has(some(ranked[done])) or every i in 0..picks.size {
        if (old picks)[i] is none and can_play(squad, ranked[done], positions[i]) {
          settled[i] and picks[i] is some(chosen) and outranks(squad, chosen, ranked[done])
        }
      }
    }

    if picks.has(some(id)) { continue }
    var tried = copy settled
    if not find_slot(squad, positions, id, edit picks, edit tried) { settled = tried }
  }
}

// The ids of the real players.
fn best_first(squad: Squad) -> List<Int> {
  claim every id in result { is_real(squad, id) }
  claim every id, _ in squad {
    if is_real(squad, id) { result.has(id) }
  }

  claim every i in 0..result.size {
    every j in i..result.size { not outranks(squad, result[j], result[i]) }
  }

  squad.keys().filter(id => is_real(squad, id)).sorted_by(id => (-squad[id].rating, id))
}

// Puts the player in a hole, or else in a slot that hasn't been tried and whose player can move on.
fn find_slot(
  squad: Squad,
  positions: [Position],
  id: Int,
  edit picks: Picks,
  edit tried: List<Bool>,
) -> Bool {
  proved require is_legal(squad, positions, picks) and tried.size == picks.size
  proved require not picks.has(some(id))
  proved require every i in 0..picks.size {
    if tried[i] { picks[i] is not none }
  }

  decreases tried.count(was_tried => not was_tried)
  claim terminates
  claim is_legal(squad, positions, picks) and tried.size == picks.size
  claim every i in 0..picks.size {
    if tried[i] { picks[i] is not none }
  }

  claim every i in 0..picks.size {
    if (old tried)[i] { tried[i] and picks[i] == (old picks)[i] }
  }

  claim if result {
    picks.has(some(id))
      and (every pick in old picks { pick is none or picks.has(pick) })
      and (every pick in picks { pick is none or pick == some(id) or (old picks).has(pick) })
  } else {
    picks == old picks and every i in 0..picks.size {
      if can_play(squad, id, positions[i]) { tried[i] }
    }
  }

  for at, position in positions {
    invariant every i in 0..at {
      if can_play(squad, id, positions[i]) { picks[i] is not none }
    }

    if picks[at] is none and can_play(squad, id, position) {
      picks[at] = id
      return true
    }
  }

  for at, position in positions {
    invariant picks == old picks and tried.size == picks.size
    invariant every i in 0..picks.size {
      if (old tried)[i] { tried[i] }
    }

    invariant every i in 0..picks.size {
      if tried[i] { picks[i] is not none }
    }

    invariant every i in 0..at {
      if can_play(squad, id, positions[i]) { tried[i] }
    }

    displaced = picks[at] else continue
    if tried[at] or not can_play(squad, id, position) { continue }
    tried[at] = true
    picks[at] = id

    // allow(deep-input): it tries a slot only once, so it goes no deeper than the lineup is long.
    if find_slot(squad, positions, displaced, edit picks, edit tried) { return true }
    picks[at] = displaced
  }

  false
}
