// How one version of a team differs from another: after an edit, or since last year.
import json { Json }
import ./formation { Duty, Formation }
import ./lineup { Slot }
import ./player { Position }
import ./team { Kind, Team }

pub type Status = added | changed | removed

pub data Who { id: Int, name: Text, is_placeholder: Bool }
pub Who is Json

pub data Starter { position: Position, player: Who }

// A formation that was added has no `before` in these, and one that was removed has no `after`.
pub data SlotChange { slot: Int, before: Starter?, after: Starter? }
pub data DutyChange { duty: Duty, before: Who?, after: Who? }

pub data FormationChange {
  name: Text,
  status: Status,
  slots: List<SlotChange>,
  duties: List<DutyChange>,
}

pub data TeamChange {
  id: Int,
  name: Text,
  previous_name: Text?,  // Only if it was renamed.
  kind: Kind,
  status: Status,
  joined: List<Who>,
  left: List<Who>,
  formations: List<FormationChange>,
}

pub TeamChange is Json

// The list has everyone who's in the one squad and not the other, and nobody else.
spec fn lists_the_difference(listed: [Who], one: Team, other: Team) -> Bool {
  (every id, _ in one.squad {
    other.squad.has(id) or any each in listed { each.id == id }
  }) and every each in listed { each.is_in(one) and not other.squad.has(each.id) }
}

spec fn slot_of(of: Team, name: Str, number: Int) -> Slot? {
  (try of.formations.get(name)).slots.get(number)
}

spec fn holder_of(of: Team, name: Str, duty: Duty) -> Int? {
  (try of.formations.get(name)).duties.holder(duty)
}

// The name and the placeholder's mark are that player's own.
spec fn Who.is_in(self, of: Team) -> Bool {
  of.squad.get(@id) is some(member)
    and member.name == @name
    and member.is_placeholder == @is_placeholder
}

spec fn shows(shown: Starter?, of: Team, slot: Slot?) -> Bool {
  shown?.position == slot?.position
    and shown?.player.id == slot?.player_id
    and if shown is some(each) { each.player.is_in(of) }
}

// It lists just the slots and the duties that differ, each as it was and as it is.
spec fn FormationChange.is_exact(self, before: Team, after: Team) -> Bool {
  (@status == :added) == (not before.formations.has(@name))
    and (@status == :removed) == (not after.formations.has(@name))
    and (every number in 0..11 {
      slot_of(before, @name, number) == slot_of(after, @name, number)
        or any each in @slots { each.slot == number }
    })
    and (every each in @slots {
      slot_of(before, @name, each.slot) != slot_of(after, @name, each.slot)
        and shows(each.before, before, slot_of(before, @name, each.slot))
        and shows(each.after, after, slot_of(after, @name, each.slot))
    })
    and (every duty: Duty {
      holder_of(before, @name, duty) == holder_of(after, @name, duty)
        or any each in @duties { each.duty == duty }
    })
    and every each in @duties {
      each.before?.id != each.after?.id
        and each.before?.id == holder_of(before, @name, each.duty)
        and each.after?.id == holder_of(after, @name, each.duty)
        and (if each.before is some(was) { was.is_in(before) })
        and if each.after is some(now) { now.is_in(after) }
    }
}

pub fn between(before: Team, after: Team) -> TeamChange {
  claim result.id == after.id and result.kind == after.kind
  claim result.name == after.name and (result.previous_name else after.name) == before.name
  claim lists_the_difference(result.joined, after, before)
  claim lists_the_difference(result.left, before, after)
  claim every name: Text {
    (before.formations.get(name) != after.formations.get(name))
      == any each in result.formations { each.name == name }
  }

  claim every each in result.formations { each.is_exact(before, after) }

  dropped = before.formations.keys().filter(name => not after.formations.has(name))
  TeamChange {
    id: after.id,
    name: after.name,
    previous_name: if before.name == after.name { none } else { before.name },
    kind: after.kind,
    status: :changed,
    joined: only_in(after, before),
    left: only_in(before, after),
    formations: (after.formations.keys() + dropped).filter_map(
      name => formation_change(before, after, name)
    ),
  }
}

pub fn added(new: Team) -> TeamChange {
  TeamChange { ..between(emptied(new), new), status: :added }
}

pub fn removed(gone: Team) -> TeamChange {
  TeamChange { ..between(gone, emptied(gone)), status: :removed }
}

fn emptied(full: Team) -> Team { Team { id: full.id, name: full.name, kind: full.kind } }

pub fn who(of: Team, id: Int) -> Who {
  member = of.squad.get(id) else panic("a lineup only has players from its squad")
  Who { id, name: member.name, is_placeholder: member.is_placeholder }
}

fn only_in(one: Team, other: Team) -> List<Who> {
  one.squad.keys().filter(id => not other.squad.has(id)).sorted().map(id => who(one, id))
}

// Players are compared by id, so renaming one changes no formation.
fn formation_change(before: Team, after: Team, name: Str) -> FormationChange? {
  claim (result is none) == (before.formations.get(name) == after.formations.get(name))
  claim if result is some(change) { change.name == name and change.is_exact(before, after) }

  was: read Formation? = before.formations.get(name)
  now: read Formation? = after.formations.get(name)
  if was == now { return none }

  var slots = List<SlotChange>(), duties = List<DutyChange>()
  for slot in 0..formation.lineup_size {
    if was.map(saved => saved.slots[slot]) == now.map(saved => saved.slots[slot]) { continue }
    slots.push(SlotChange {
      slot,
      before: starter(before, name, slot),
      after: starter(after, name, slot),
    })
  }

  for at, duty in Duty.all {
    invariant every done in Duty.all[..at] {
      holder_of(before, name, done) == holder_of(after, name, done)
        or any each in duties { each.duty == done }
    }

    (from, to) = (holder(before, name, duty), holder(after, name, duty))
    if from?.id != to?.id { duties.push(DutyChange { duty, before: from, after: to }) }
  }

  status: Status = if was is none { :added } else if now is none { :removed } else { :changed }
  FormationChange { name, status, slots, duties }
}

fn starter(of: Team, name: Str, number: Int) -> Starter? {
  slot = (try of.formations.get(name)).slots[number]
  Starter { position: slot.position, player: who(of, slot.player_id) }
}

fn holder(of: Team, name: Str, duty: Duty) -> Who? {
  who(of, (try of.formations.get(name)).duties.holder(duty))
}
