// The routes for a team's saved formations, which go by their names.
import error
import server/db { Tx }
import server/http
import server/verbs { Verbs }
import ./access { Draft, Login }
import ./formation { Duty, Formation, Plan }
import ./inputs { Name, NoBody }
import ./lineup
import ./player { Position, Squad, can_play, is_placeholder, is_real }
import ./refusals
import ./roster
import ./team { Team }

pub fn add_routes(edit router: http.Router<Login>) {
  router.change("PUT /editions/:year/teams/:id/formations/:name", save)
  router.change("DELETE /editions/:year/teams/:id/formations/:name", remove)
}

const max_formations = 50

fn save(draft: Draft, edit tx: Tx, id: Int, name: Name, plan: Plan) -> Formation {
  revision = roster.update_team(edit tx, draft, id, (edited, next_id) => {
    apply_plan(edit edited, edit next_id, name, plan) catch reason { fail reason.as_error() }
  })

  revision.after.formations[name]
}

fn remove(draft: Draft, edit tx: Tx, id: Int, name: Name, _: NoBody) {
  _ = roster.update_team(edit tx, draft, id, (edited, _) => {
    _ = error.found(edited.formations.swap_remove(name))
  })
}

// ## Applying an editor's plan

// Every reason to refuse a plan. Their order is a rule: the first that applies decides, except that
// the three about a slot are tried on each slot in turn.
type Refusal =
  | one_goalkeeper
  | not_in_squad(Int)
  | out_of_position(Int, Position)
  | picked_twice(Int)
  | not_in_lineup(Int)
  | too_many_formations
  | placeholder(Int)

// A repair would quietly replace a player who can't have their slot or their duty, but an editor
// should be told.
fn apply_plan(edit edited: Team, edit next_id: Int, name: Name, plan: Plan) {
  proved require lineup.ids_are_below(edited.squad, next_id)
  claim if succeeds {
    plan.has_one_goalkeeper() and names_are_good(old edited.squad, plan, 11)
  }

  // Whoever the editor names for a duty has it.
  claim if succeeds {
    edited.formations.get(name) is some(saved) and every duty: Duty {
      if plan.duties.holder(duty) is some(id) { saved.duties.holder(duty) == id }
    }
  }

  if not plan.has_one_goalkeeper() { fail Refusal.one_goalkeeper }
  if first_bad_slot(edited.squad, plan) is some(reason) { fail reason }
  if holder_without_slot(plan) is some(id) { fail Refusal.not_in_lineup(id) }
  if not has_room_for(edited, name) { fail Refusal.too_many_formations }

  // The last refusal depends on who fills the holes.
  built = formation.build(edit edited.squad, edit next_id, plan)
  if placeholder_without_duty(edited.squad, plan, built) is some(id) {
    fail Refusal.placeholder(id)
  }

  proof named_players_start(old edited.squad, edited.squad, plan, built)
  edited.formations[name] = built
}

// Whoever is named in the plan's first `count` slots can play there, and has no earlier slot.
spec fn names_are_good(squad: Squad, plan: Plan, count: Int) -> Bool {
  every at in 0..count {
    if plan.slots[at].player_id is some(id) {
      can_play(squad, id, plan.slots[at].position)
        and every earlier in 0..at { plan.slots[earlier].player_id != some(id) }
    }
  }
}

fn first_bad_slot(squad: Squad, plan: Plan) -> Refusal? {
  claim if result is none { names_are_good(squad, plan, 11) }

  for at, slot in plan.slots {
    invariant names_are_good(squad, plan, at)

    id = slot.player_id else continue
    if not squad.has(id) { return :not_in_squad(id) }
    if not can_play(squad, id, slot.position) { return :out_of_position(id, slot.position) }
    if plan.slots[..at].any(earlier => earlier.player_id == some(id)) { return :picked_twice(id) }
  }

  none
}

// The first player who's named for a duty, but for no slot.
fn holder_without_slot(plan: Plan) -> Int? {
  claim if result is none {
    every duty: Duty {
      if plan.duties.holder(duty) is some(id) {
        any slot in plan.slots { slot.player_id == some(id) }
      }
    }
  }

  for duty in Duty.all {
    id = plan.duties.holder(duty) else continue
    if not plan.slots.any(slot => slot.player_id == some(id)) { return id }
  }

  none
}

fn has_room_for(of: Team, name: Str) -> Bool {
  of.formations.count((other, _) => other != name) < max_formations
}

// The first placeholder that's named for a duty, but didn't get it. It has one only if it would
// inherit it, whatever the plan says.
fn placeholder_without_duty(squad: Squad, plan: Plan, built: Formation) -> Int? {
  claim if result is none {
    every duty: Duty {
      if plan.duties.holder(duty) is some(id) and is_placeholder(squad, id) {
        built.duties.holder(duty) == id
      }
    }
  }

  for duty in Duty.all {
    id = plan.duties.holder(duty) else continue
    if is_placeholder(squad, id) and built.duties.holder(duty) != id { return id }
  }

  none
}

// Each real player who's named for a slot starts, which is why they keep their duties.
proof fn named_players_start(before: Squad, after: Squad, plan: Plan, built: Formation) {
  require names_are_good(before, plan, 11) and lineup.only_gained_placeholders(before, after)
  require lineup.follows_the_plan(before, plan.slots, built.slots)
  claim every slot in plan.slots {
    if slot.player_id is some(id) {
      is_placeholder(after, id) or (is_real(after, id) and built.has_starter(id))
    }
  }
}

fn Refusal.as_error(self) -> error.Error {
  match self {
    :one_goalkeeper =>
      error.new(422, "A lineup has exactly one goalkeeper.", code: "one_goalkeeper")
    :not_in_squad(id) => refusals.not_in_squad(id)
    :out_of_position(id, position) =>
      error.new(422, "Player {id} can't play {position}.", code: "out_of_position")
    :picked_twice(id) => error.new(422, "Player {id} has two slots.", code: "picked_twice")
    :not_in_lineup(id) =>
      error.new(422, "Player {id} has a duty, but no slot.", code: "not_in_lineup")
    :too_many_formations =>
      error.conflict("A team can have {max_formations} formations.", code: "too_many_formations")
    :placeholder(id) => refusals.placeholder(id)
  }
}
