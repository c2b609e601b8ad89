// A formation is a lineup, with its captain and the takers of its special duties.
import json { Json }
import sql { Row }
import ./lineup { PlannedSlot, Slot }
import ./player { Squad, is_placeholder, is_real }
import ./reserves { outranks }

pub const lineup_size = 11

pub table Duty | is_kick: Bool {
  captain      | false
  penalties    | true
  free_kicks   | true
  corners      | true
}

pub Duty is Json

// The id of the player who has each duty.
pub data Duties { captain: Int, penalties: Int, free_kicks: Int, corners: Int }
pub Duties is Row

pub fn Duties.holder(self, duty: Duty) -> Int {
  match duty {
    :captain => @captain
    :penalties => @penalties
    :free_kicks => @free_kicks
    :corners => @corners
  }
}

// The claims read each duty through `holder`, so this keeps it from overlooking or mixing up any.
claim every duties: Duties {
  duties == Duties {
    captain: duties.holder(:captain),
    penalties: duties.holder(:penalties),
    free_kicks: duties.holder(:free_kicks),
    corners: duties.holder(:corners),
  }
}

pub type Lineup = List<Slot> where it.size == lineup_size
pub data Formation { slots: Lineup, duties: Duties }
pub Formation is Json

pub type PlannedLineup = List<PlannedSlot> where it.size == lineup_size, "needs exactly 11 slots"

pub data PlannedDuties {
  captain: Int? = none,
  penalties: Int? = none,
  free_kicks: Int? = none,
  corners: Int? = none,
}

// A formation that may have holes: one that an editor asks for, or one whose squad has changed.
pub data Plan { slots: PlannedLineup, duties: PlannedDuties = PlannedDuties {} }
pub Plan is Json

pub fn PlannedDuties.holder(self, duty: Duty) -> Int? {
  match duty {
    :captain => @captain
    :penalties => @penalties
    :free_kicks => @free_kicks
    :corners => @corners
  }
}

pub fn Plan.has_one_goalkeeper(self) -> Bool {
  @slots.count(slot => slot.position == :goalkeeper) == 1
}

pub fn Formation.has_one_goalkeeper(self) -> Bool {
  @slots.count(slot => slot.position == :goalkeeper) == 1
}

pub fn Formation.as_plan(self) -> Plan {
  Duties { captain, penalties, free_kicks, corners } = @duties
  Plan {
    slots: @slots.map(slot => PlannedSlot { position: slot.position, player_id: slot.player_id }),
    duties: PlannedDuties { captain, penalties, free_kicks, corners },
  }
}

pub fn Formation.has_starter(self, id: Int) -> Bool { @slots.any(slot => slot.player_id == id) }

// Any starter may inherit the captaincy, but only an outfielder may inherit a kick.
spec fn may_inherit(slot: Slot, duty: Duty) -> Bool {
  duty == :captain or slot.position != :goalkeeper
}

// The heir may inherit the duty. Of the real starters who may, if there are any, they're the best.
pub spec fn is_heir(squad: Squad, slots: [Slot], duty: Duty, heir: Int) -> Bool {
  (any slot in slots { slot.player_id == heir and may_inherit(slot, duty) })
    and every slot in slots {
      if may_inherit(slot, duty) and is_real(squad, slot.player_id) and slot.player_id != heir {
        is_real(squad, heir) and outranks(squad, heir, slot.player_id)
      }
    }
}

// No placeholder is captain beside a real starter, or takes a kick beside a real outfielder.
pub spec fn Formation.trusts_real_players(self, squad: Squad) -> Bool {
  every duty: Duty {
    every slot in @slots {
      if may_inherit(slot, duty) and is_real(squad, slot.player_id) {
        is_real(squad, @duties.holder(duty))
      }
    }
  }
}

pub spec fn Formation.is_sound(self, squad: Squad) -> Bool {
  @slots.size == 11
    and @slots.count(slot => slot.position == :goalkeeper) == 1
    and lineup.is_playable(squad, @slots)
    and lineup.needs_its_placeholders(squad, @slots)
    and @trusts_real_players(squad)
    and every duty: Duty {
      any slot in @slots { slot.player_id == @duties.holder(duty) }
    }
}

// Fills the plan's holes. Adds any placeholders that it needs to the squad.
pub fn build(edit squad: Squad, edit next_id: Int, plan: Plan) -> Formation {
  proved require lineup.ids_are_below(squad, next_id) and plan.has_one_goalkeeper()
  claim lineup.ids_are_below(squad, next_id) and lineup.only_gained_placeholders(old squad, squad)
  claim result.is_sound(squad) and lineup.passes_over_nobody(old squad, plan.slots, result.slots)
  claim every i in 0..11 { result.slots[i].position == plan.slots[i].position }
  claim lineup.follows_the_plan(old squad, plan.slots, result.slots)

  // A real player who is still in the lineup keeps their duties, and any other duty is passed on.
  claim every duty: Duty {
    if plan.duties.holder(duty) is some(id) and is_real(squad, id) and result.has_starter(id) {
      result.duties.holder(duty) == id
    } else {
      is_heir(squad, result.slots, duty, result.duties.holder(duty))
    }
  }

  slots = lineup.fill(edit squad, edit next_id, plan.slots)
  duties = Duties {
    captain: appoint(squad, slots, :captain, plan.duties.captain),
    penalties: appoint(squad, slots, :penalties, plan.duties.penalties),
    free_kicks: appoint(squad, slots, :free_kicks, plan.duties.free_kicks),
    corners: appoint(squad, slots, :corners, plan.duties.corners),
  }

  Formation { slots, duties }
}

// A placeholder has no right to keep a duty, so it hands it to the first real player who suits it.
fn appoint(squad: Squad, slots: [Slot], duty: Duty, planned: Int?) -> Int {
  proved require lineup.is_playable(squad, slots)
  proved require any slot in slots { slot.position != :goalkeeper }
  claim any slot in slots { slot.player_id == result }
  claim if planned is some(id) and is_real(squad, id) and slots.any(slot => slot.player_id == id) {
    result == id
  } else {
    is_heir(squad, slots, duty, result)
  }

  if planned is some(id) and is_real(squad, id) and slots.any(slot => slot.player_id == id) {
    return id
  }

  best = slots.min_by(slot => {
    member = squad[slot.player_id]
    leaves_the_goal_empty = duty.is_kick and slot.position == :goalkeeper
    (leaves_the_goal_empty, member.is_placeholder, -member.rating, slot.player_id)
  })

  best?.player_id else panic("a lineup isn't empty")
}
