// The routes for a team's saved formations, which go by their names.
import error
import server/db { Tx }
import server/http
import server/verbs { Verbs }
import ./access { Draft, Login }
import ./formation { Duty, Formation, Plan }
import ./inputs { NoBody }
import ./lineup
import ./player { Name, Squad, is_placeholder }
import ./refusals
import ./roster
import ./team { Team }

pub fn add_routes(edit router: http.Router<Login>) {
  router.change("PUT /editions/:year/teams/:id/formations/:name", save)
  router.change("DELETE /editions/:year/teams/:id/formations/:name", remove)
}

const max_formations = 50

fn save(draft: Draft, edit tx: Tx, id: Int, name: Name, plan: Plan) -> Formation {
  revision = roster.update_team(edit tx, draft, id, (edited, next_id) => {
    apply_plan(edit edited, edit next_id, name, plan)
  })

  revision.after.formations[name]
}

fn apply_plan(edit edited: Team, edit next_id: Int, name: Name, plan: Plan) {
  proved require lineup.ids_are_below(edited.squad, next_id)

  // Whoever the editor names for a duty has it.
  claim if succeeds {
    edited.formations.get(name) is some(saved) and every duty: Duty {
      if plan.duties.holder(duty) is some(id) { saved.duties.holder(duty) == id }
    }
  }

  check_plan(edited.squad, plan)
  built = formation.build(edit edited.squad, edit next_id, plan)

  // Each real player who's named starts, and so has their duties. That leaves the placeholders.
  prove every slot in plan.slots {
    if slot.player_id is some(id) { is_placeholder(edited.squad, id) or built.fields(id) }
  }

  prove every duty: Duty {
    if plan.duties.holder(duty) is some(id) {
      is_placeholder(edited.squad, id) or built.duties.holder(duty) == id
    }
  }

  edited.formations[name] = built
  if edited.formations.size > max_formations {
    fail error.conflict("A team can have {max_formations} formations.", code: "too_many_formations")
  }

  // A placeholder has a duty only if it would inherit it, whatever the plan says.
  for duty in Duty.all {
    id = plan.duties.holder(duty) else continue
    if is_placeholder(edited.squad, id) and built.duties.holder(duty) != id {
      fail refusals.placeholder(id)
    }
  }
}

// Whoever is named in the plan's first `count` slots can play there, and has no earlier slot.
spec fn names_are_good(squad: Squad, plan: Plan, count: Int) -> Bool {
  every at in 0..count {
    if plan.slots[at].player_id is some(id) {
      player.can_play(squad, id, plan.slots[at].position)
        and every earlier in 0..at { plan.slots[earlier].player_id != some(id) }
    }
  }
}

// A repair would quietly replace a player who can't have their slot, but an editor should be told.
fn check_plan(squad: Squad, plan: Plan) {
  claim if succeeds {
    plan.has_one_goalkeeper() and names_are_good(squad, plan, 11)
  }

  claim if succeeds {
    every duty: Duty {
      if plan.duties.holder(duty) is some(id) {
        any slot in plan.slots { slot.player_id == some(id) }
      }
    }
  }

  if not plan.has_one_goalkeeper() {
    fail error.new(422, "A lineup has exactly one goalkeeper.", code: "one_goalkeeper")
  }

  for at, slot in plan.slots {
    invariant names_are_good(squad, plan, at)

    id = slot.player_id else continue
    if not squad.has(id) { fail refusals.not_in_squad(id) }

    if not player.can_play(squad, id, slot.position) {
      fail error.new(422, "Player {id} can't play {slot.position}.", code: "out_of_position")
    }

    if plan.slots[..at].any(earlier => earlier.player_id == some(id)) {
      fail error.new(422, "Player {id} has two slots.", code: "picked_twice")
    }
  }

  for duty in Duty.all {
    id = plan.duties.holder(duty) else continue
    if not plan.slots.any(slot => slot.player_id == some(id)) {
      fail error.new(422, "Player {id} has a duty, but no slot.", code: "not_in_lineup")
    }
  }
}

fn remove(draft: Draft, edit tx: Tx, id: Int, name: Name, _: NoBody) {
  _ = roster.update_team(edit tx, draft, id, (edited, _) => {
    _ = error.found(edited.formations.swap_remove(name))
  })
}
