// Makes a full lineup from a plan that may have holes.
import json { Json }
import sql { Row }
import ./player { Position, Squad, can_play, is_placeholder, is_real }
import ./reserves { Picks, is_legal, outranks }

pub data Slot { position: Position, player_id: Int }
pub Slot is Row

// A slot is a hole if it names nobody, or someone who has left or can't play there.
pub data PlannedSlot { position: Position, player_id: Int? = none }
pub PlannedSlot is Json

// Each slot has a different player, who is in the squad and can play there.
pub spec fn is_playable(squad: Squad, slots: [Slot]) -> Bool {
  (every slot in slots {
    squad.get(slot.player_id) is some(member) and member.positions.has(slot.position)
  })
    and every i in 0..slots.size {
      every j in 0..slots.size {
        if i != j { slots[i].player_id != slots[j].player_id }
      }
    }
}

// Wherever a placeholder plays, each real player who could play there is in the lineup already.
pub spec fn needs_its_placeholders(squad: Squad, slots: [Slot]) -> Bool {
  every id, member in squad {
    every slot in slots {
      if not member.is_placeholder
          and member.positions.has(slot.position)
          and squad.get(slot.player_id) is some(starter)
          and starter.is_placeholder {
        any other in slots { other.player_id == id }
      }
    }
  }
}

// Nobody has left or changed, and whoever has joined is marked as a placeholder.
pub spec fn only_gained_placeholders(before: Squad, after: Squad) -> Bool {
  (every id, member in before { after.get(id) == some(member) })
    and every id, member in after { before.has(id) or member.is_placeholder }
}

pub spec fn ids_are_below(squad: Squad, next_id: Int) -> Bool {
  every id, _ in squad { id < next_id }
}

// Whoever the plan names has the first slot that it names them for, if they can play there. The one
// exception is a placeholder who has made way for a real player.
pub spec fn follows_the_plan(squad: Squad, plan: [PlannedSlot], slots: [Slot]) -> Bool {
  slots.size == plan.size and every i in 0..plan.size {
    if plan[i].player_id is some(id)
        and can_play(squad, id, plan[i].position)
        and (every earlier in 0..i { plan[earlier].player_id != some(id) }) {
      slots[i].player_id == id or (is_placeholder(squad, id) and is_real(squad, slots[i].player_id))
    }
  }
}

// Wherever the plan's player was replaced, it was by someone who outranks each reserve who could
// play there.
pub spec fn passes_over_nobody(squad: Squad, plan: [PlannedSlot], slots: [Slot]) -> Bool {
  slots.size == plan.size and every id, member in squad {
    every i in 0..plan.size {
      if not member.is_placeholder
          and member.positions.has(plan[i].position)
          and plan[i].player_id != some(slots[i].player_id)
          and not slots.any(slot => slot.player_id == id) {
        is_real(squad, slots[i].player_id) and outranks(squad, slots[i].player_id, id)
      }
    }
  }
}

// Adds any placeholders that it needs to the squad, and numbers them from `next_id`.
pub fn fill(edit squad: Squad, edit next_id: Int, plan: [PlannedSlot]) -> List<Slot> {
  proved require ids_are_below(squad, next_id)
  claim ids_are_below(squad, next_id) and only_gained_placeholders(old squad, squad)
  claim result.size == plan.size
    and every i in 0..plan.size { result[i].position == plan[i].position }
  claim is_playable(squad, result) and needs_its_placeholders(squad, result)
  claim follows_the_plan(old squad, plan, result)
  claim passes_over_nobody(old squad, plan, result)

  positions = plan.map(slot => slot.position)
  var picks: Picks = List.filled(plan.size, none)
  keep_planned(squad, plan, positions, edit picks, placeholders: false)
  reserves.promote(squad, positions, edit picks)
  keep_planned(squad, plan, positions, edit picks, placeholders: true)
  fill_with_placeholders(edit squad, edit next_id, positions, picks)
}

// Gives each hole to the player that the plan names for it, if they can take it. It considers
// either the placeholders or the real players.
fn keep_planned(
  squad: Squad,
  plan: [PlannedSlot],
  positions: [Position],
  edit picks: Picks,
  placeholders: Bool,
) {
  proved require is_legal(squad, positions, picks) and plan.size == picks.size
  claim is_legal(squad, positions, picks)
  claim every i in 0..picks.size {
    picks[i] == (old picks)[i]
      or ((old picks)[i] is none
        and picks[i] == plan[i].player_id
        and picks[i] is some(id)
        and is_placeholder(squad, id) == placeholders)
  }

  claim every i in 0..picks.size {
    if (old picks)[i] is none
        and plan[i].player_id is some(id)
        and can_play(squad, id, positions[i])
        and is_placeholder(squad, id) == placeholders
        and not (old picks).has(some(id))
        and (every earlier in 0..i { plan[earlier].player_id != some(id) }) {
      picks[i] == some(id)
    }
  }

  for at, slot in plan {
    invariant every i in 0..picks.size {
      picks[i] == (old picks)[i]
        or (i < at
          and (old picks)[i] is none
          and picks[i] == plan[i].player_id
          and picks[i] is some(id)
          and is_placeholder(squad, id) == placeholders)
    }

    id = slot.player_id else continue
    if picks[at] is not none or picks.has(some(id)) { continue }
    if is_placeholder(squad, id) == placeholders and can_play(squad, id, positions[at]) {
      picks[at] = id
    }
  }
}

// A team's formations share their placeholders, so one is created only if none is spare.
fn fill_with_placeholders(
  edit squad: Squad,
  edit next_id: Int,
  positions: [Position],
  picks: [Int?],
) -> List<Slot> {
  proved require is_legal(squad, positions, picks) and ids_are_below(squad, next_id)
  claim ids_are_below(squad, next_id) and only_gained_placeholders(old squad, squad)
  claim result.size == picks.size and is_playable(squad, result)
  claim every i in 0..picks.size {
    result[i].position == positions[i]
      and (picks[i] is none or picks[i] == some(result[i].player_id))
  }

  var slots = List<Slot>()
  for at, position in positions {
    invariant ids_are_below(squad, next_id) and only_gained_placeholders(old squad, squad)
    invariant slots.size == at and is_playable(squad, slots)
    invariant every i in 0..at {
      slots[i].position == positions[i]
        and if picks[i] is some(id) {
          slots[i].player_id == id
        } else {
          not picks.has(some(slots[i].player_id))
        }
    }

    spare = squad.keys().first_where(id => {
      is_placeholder(squad, id)
        and can_play(squad, id, position)
        and not picks.has(some(id))
        and not slots.any(slot => slot.player_id == id)
    })

    if (picks[at] else spare) is some(player_id) {
      slots.push(Slot { position, player_id })
    } else {
      squad[next_id] = player.placeholder(position)
      slots.push(Slot { position, player_id: next_id })
      next_id += 1
    }
  }

  slots
}
