// The route that hands out a team's captaincy and kicks, in all of its formations at once.
import error
import json { Json }
import server/db { Tx }
import server/http
import server/verbs { Verbs }
import ./access { Draft, Login }
import ./formation { Duties, Duty }
import ./player { is_placeholder }
import ./refusals
import ./replies { Repairs }
import ./roster
import ./team { Team }

pub fn add_routes(edit router: http.Router<Login>) {
  router.change("PATCH /editions/:year/teams/:id/duties", set)
}

// Unlike a plan's duties, these can't be null or all left out.
data Named {
  captain: Int? = none,
  penalties: Int? = none,
  free_kicks: Int? = none,
  corners: Int? = none,
} where (captain else penalties else free_kicks else corners) is not none, "needs at least one duty"

Named is Json { null_is_none = false }

spec fn Named.holder(self, duty: Duty) -> Int? {
  match duty {
    :captain => @captain
    :penalties => @penalties
    :free_kicks => @free_kicks
    :corners => @corners
  }
}

// In the order of the duties.
fn Named.ids(self) -> List<Int> {
  [@captain, @penalties, @free_kicks, @corners].filter_map(id => id)
}

fn set(draft: Draft, edit tx: Tx, id: Int, named: Named) -> Repairs {
  claim before roster.update_team(_, _, changed, _) { changed == id }
  claim never uses db.Db.write except [roster.update_team]

  revision = roster.update_team(edit tx, draft, id, (edited, _) => {
    if refusal(edited, named) is some(reason) { fail reason.as_error() }
    assign(edit edited, named)
  })

  Repairs.of([revision])
}

fn assign(edit edited: Team, named: Named) {
  proved require refusal(edited, named) is none
  claim identical(edited, Team { ..old edited, formations: edited.formations })
  claim every name, _ in edited.formations { (old edited).formations.has(name) }
  claim every name, before in (old edited).formations {
    edited.formations.get(name) is some(after)
      and after.slots == before.slots
      and every duty: Duty {
        after.duties.holder(duty) == (named.holder(duty) else before.duties.holder(duty))
      }
  }

  // Even before the repair, no duty is off the pitch, or with a placeholder who shouldn't have it.
  claim if (old edited).is_sound() { edited.is_sound() }

  for _, edit saved in edited.formations {
    saved.duties = Duties {
      captain: named.captain else saved.duties.captain,
      penalties: named.penalties else saved.duties.penalties,
      free_kicks: named.free_kicks else saved.duties.free_kicks,
      corners: named.corners else saved.duties.corners,
    }
  }
}

type Refusal = no_formation | not_in_squad(Int) | placeholder(Int) | not_in_lineup(Int)

spec fn fault_of(of: Team, named: Int?) -> Refusal? {
  id = try named
  member = of.squad.get(id) else return :not_in_squad(id)
  if member.is_placeholder { :placeholder(id) } else { none }
}

spec fn first_fault(of: Team, named: Named) -> Refusal? {
  fault_of(of, named.captain)
    else fault_of(of, named.penalties)
    else fault_of(of, named.free_kicks)
    else fault_of(of, named.corners)
}

spec fn all_start(of: Team, named: Named) -> Bool {
  every duty: Duty {
    every _, saved in of.formations {
      if named.holder(duty) is some(id) {
        any slot in saved.slots { slot.player_id == id }
      }
    }
  }
}

fn refusal(of: Team, named: Named) -> Refusal? {
  claim if of.formations.is_empty() {
    result == :no_formation
  } else if first_fault(of, named) is some(fault) {
    result == fault
  } else if all_start(of, named) {
    result is none
  } else {
    result is some(:not_in_lineup(_))
  }

  if of.formations.is_empty() { return :no_formation }

  for id in named.ids() {
    if not of.squad.has(id) { return :not_in_squad(id) }
    if is_placeholder(of.squad, id) { return :placeholder(id) }
  }

  // A duty needs a slot. The repair would quietly pass it on, but an editor should be told.
  for id in named.ids() {
    if of.formations.any((_, saved) => not saved.has_starter(id)) { return :not_in_lineup(id) }
  }

  none
}

fn Refusal.as_error(self) -> error.Error {
  match self {
    :no_formation => error.conflict("The team has no formation.", code: "no_formation")
    :not_in_squad(id) => refusals.not_in_squad(id)
    :placeholder(id) => refusals.placeholder(id)
    :not_in_lineup(id) =>
      error.new(422, "Player {id} doesn't start in every formation.", code: "not_in_lineup")
  }
}
