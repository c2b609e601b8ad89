// How one version of a team differs from another: after an edit, or since last year.
import json { Json }
import ./formation { Duty, Formation }
import ./player { Position }
import ./team { Kind, Team }

pub type Status = added | changed | removed

pub data Who { id: Int, name: Text, is_placeholder: Bool }
pub Who is Json

pub data Starter { position: Position, player: Who }

// A formation that was added has no `before` in these, and one that was removed has no `after`.
pub data SlotChange { slot: Int, before: Starter?, after: Starter? }
pub data DutyChange { duty: Duty, before: Who?, after: Who? }

pub data FormationChange {
  name: Text,
  status: Status,
  slots: List<SlotChange>,
  duties: List<DutyChange>,
}

pub data TeamChange {
  id: Int,
  name: Text,
  previous_name: Text?,  // Only if it was renamed.
  kind: Kind,
  status: Status,
  joined: List<Who>,
  left: List<Who>,
  formations: List<FormationChange>,
}

pub TeamChange is Json

pub fn between(before: Team, after: Team) -> TeamChange {
  dropped = before.formations.keys().filter(name => not after.formations.has(name))
  TeamChange {
    id: after.id,
    name: after.name,
    previous_name: if before.name == after.name { none } else { before.name },
    kind: after.kind,
    status: :changed,
    joined: only_in(after, before),
    left: only_in(before, after),
    formations: (after.formations.keys() + dropped).filter_map(
      name => formation_change(before, after, name)
    ),
  }
}

pub fn added(new: Team) -> TeamChange {
  TeamChange { ..between(emptied(new), new), status: :added }
}

pub fn removed(gone: Team) -> TeamChange {
  TeamChange { ..between(gone, emptied(gone)), status: :removed }
}

fn emptied(full: Team) -> Team { Team { id: full.id, name: full.name, kind: full.kind } }

pub fn who(of: Team, id: Int) -> Who {
  member = of.squad.get(id) else panic("a lineup only has players from its squad")
  Who { id, name: member.name, is_placeholder: member.is_placeholder }
}

fn only_in(one: Team, other: Team) -> List<Who> {
  one.squad.keys().filter(id => not other.squad.has(id)).sorted().map(id => who(one, id))
}

// Players are compared by id, so renaming one changes no formation.
fn formation_change(before: Team, after: Team, name: Str) -> FormationChange? {
  was: read Formation? = before.formations.get(name)
  now: read Formation? = after.formations.get(name)
  if was == now { return none }

  var slots = List<SlotChange>(), duties = List<DutyChange>()
  for slot in 0..formation.lineup_size {
    if was.map(saved => saved.slots[slot]) == now.map(saved => saved.slots[slot]) { continue }
    slots.push(SlotChange {
      slot,
      before: starter(before, name, slot),
      after: starter(after, name, slot),
    })
  }

  for duty in Duty.all {
    (from, to) = (holder(before, name, duty), holder(after, name, duty))
    if from?.id != to?.id { duties.push(DutyChange { duty, before: from, after: to }) }
  }

  status: Status = if was is none { :added } else if now is none { :removed } else { :changed }
  FormationChange { name, status, slots, duties }
}

fn starter(of: Team, name: Str, number: Int) -> Starter? {
  slot = (try of.formations.get(name)).slots[number]
  Starter { position: slot.position, player: who(of, slot.player_id) }
}

fn holder(of: Team, name: Str, duty: Duty) -> Who? {
  who(of, (try of.formations.get(name)).duties.holder(duty))
}
