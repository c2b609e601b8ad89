// What's kept of a transfer window so that it can be undone, and whether it still can be.
import json { Json }
import ./formation { Formation }
import ./player { Position, Squad }
import ./team { Team }
import ./window { Person, Shift, Standing }

// A team without its names and ratings, which an undo neither looks at nor restores.
pub data Layout { positions: Map<Int, List<Position>>, formations: Map<Text, Formation> }

spec fn Layout.describes(self, of: Team) -> Bool {
  @formations == of.formations
    and (every id, member in of.squad { @positions.get(id) == some(member.positions) })
    and every id, _ in @positions { of.squad.has(id) }
}

pub fn layout_of(of: Team) -> Layout {
  claim result.describes(of)

  var positions = Map<Int, List<Position>>()
  for id, member in of.squad { positions[id] = member.positions }
  Layout { positions, formations: of.formations }
}

// A repair deletes the placeholders that it drops, so the record has to have them whole.
pub data TeamRecord { before: Layout, after: Layout, dropped: Squad }
pub data PlayerRecord { id: Int, positions: List<Position>, before: Standing, after: Standing }

// Just the players and the teams that the window changed.
pub data Record { players: List<PlayerRecord>, teams: Map<Int, TeamRecord> }
pub Record is Json { is_saved = true }

pub fn record_player(shift: Shift) -> PlayerRecord {
  PlayerRecord {
    id: shift.id,
    positions: shift.details.positions,
    before: shift.before,
    after: shift.after,
  }
}

pub fn record_team(before: Team, after: Team) -> TeamRecord {
  var dropped = before.squad
  dropped.retain((id, member) => member.is_placeholder and not after.squad.has(id))
  TeamRecord { before: layout_of(before), after: layout_of(after), dropped }
}

// The shifts that take the players back, or none if any isn't as the window left them.
pub fn shifts_back(recorded: [PlayerRecord], people: Map<Int, Person>) -> List<Shift>? {
  claim (result is not none) == every each in recorded {
    people.get(each.id) is some(now)
      and now.standing == each.after
      and now.details.positions == each.positions
  }

  claim if result is some(back) {
    back.size == recorded.size and every i, each in recorded {
      back[i].id == each.id
        and back[i].after == each.before
        and back[i].before == each.after
        and back[i].details == people[each.id].details
    }
  }

  var shifts = List<Shift>()
  for each in recorded {
    now = try people.get(each.id)
    if now.standing != each.after or now.details.positions != each.positions { return none }
    shifts.push(Shift { id: each.id, details: now.details, before: each.after, after: each.before })
  }

  shifts
}

// The team as the window found it, but with today's names and ratings. It's none if the team isn't
// as the window left it.
pub fn restored(now: Team, recorded: TeamRecord, shifts: [Shift]) -> Team? {
  claim (result is not none) == recorded.after.describes(now)
  claim if result is some(earlier) {
    earlier.id == now.id
      and earlier.name == now.name
      and earlier.formations == recorded.before.formations
  }

  if layout_of(now) != recorded.after { return none }

  var earlier = Team { ..now, formations: recorded.before.formations }
  window.move_players(edit earlier, shifts)
  earlier.squad.retain((id, _) => recorded.before.positions.has(id))
  for id, stand_in in recorded.dropped { earlier.squad[id] = stand_in }
  earlier
}
