// A transfer window's moves, which happen together: which are bad, and where the rest leave each
// player and squad.
import json { Json }
import sql { Row }
import ./player { Player }
import ./team { Kind, Team }

// `kind` is the kind of team that the action changes. A retirement changes both.
pub table Action      | kind: Kind? | needs_team: Bool {
  transfer            | :club       | true
  call_up             | :national   | true
  leave_club          | :club       | false
  leave_national_side | :national   | false
  retire              | none        | false
}

pub data Move { player_id: Int, action: Action, team_id: Int? = none }
  where action.needs_team == (team_id is not none),
    "needs a team_id for a transfer or a call-up, and for no other action"

pub Move is Json { null_is_none = false }

fn Move.decides(self, kind: Kind) -> Bool { @action == :retire or @action.kind == some(kind) }

// All that a window can change about a player.
pub data Standing { club_id: Int?, national_side_id: Int?, is_retired: Bool }
pub Standing is Row

pub fn Standing.is_in(self, of: Team) -> Bool {
  some(of.id) == if of.kind == :club { @club_id } else { @national_side_id }
}

pub data Person { id: Int, details: Player, standing: Standing }
pub Person is Row

// ## Bad moves

pub type Fault = no_such_player | placeholder | no_such_team | retired | moved_twice

pub data Problem { move: Int, code: Fault }
pub Problem is Json

// `people` and `kinds` have those of the moves' players and teams that exist, by id.
pub fn problems(moves: [Move], people: Map<Int, Person>, kinds: Map<Int, Kind>) -> List<Problem> {
  twice = moved_twice(moves)
  var found = List<Problem>()
  for at, move in moves {
    if fault_of(move, people, kinds, twice) is some(code) { found.push(Problem { move: at, code }) }
  }

  found
}

fn fault_of(
  move: Move,
  people: Map<Int, Person>,
  kinds: Map<Int, Kind>,
  twice: Set<Int>,
) -> Fault? {
  person = people.get(move.player_id) else return :no_such_player
  if person.details.is_placeholder { return :placeholder }
  if move.team_id is some(team_id) {
    if kinds.get(team_id) != move.action.kind { return :no_such_team }
    if person.standing.is_retired { return :retired }
  }

  if twice.has(move.player_id) { :moved_twice } else { none }
}

// The players whose club, or whose national side, is decided by more than one move.
fn moved_twice(moves: [Move]) -> Set<Int> {
  decided_twice(moves, :club).union(decided_twice(moves, :national))
}

fn decided_twice(moves: [Move], kind: Kind) -> Set<Int> {
  var once = Set<Int>(), twice = Set<Int>()
  for move in moves {
    if not move.decides(kind) { continue }
    if once.has(move.player_id) { twice.add(move.player_id) }
    once.add(move.player_id)
  }

  twice
}

// ## What the moves do

// A player whom a window changes.
pub data Shift { id: Int, details: Player, before: Standing, after: Standing }

// In the order of `people`, and not of the moves, which must have no problems.
pub fn shifts(moves: [Move], people: Map<Int, Person>) -> List<Shift> {
  (clubs, sides) = (deciding(moves, :club), deciding(moves, :national))
  people
    .map((id, person) => Shift {
      id,
      details: person.details,
      before: person.standing,
      after: person.standing.after(clubs.get(id), sides.get(id)),
    })
    .filter(shift => shift.after != shift.before)
}

// The move that decides each player's team of this kind.
fn deciding(moves: [Move], kind: Kind) -> Map<Int, Move> {
  var found = Map<Int, Move>()
  for move in moves {
    if move.decides(kind) { found[move.player_id] = move }
  }

  found
}

fn Standing.after(self, club: Move?, side: Move?) -> Standing {
  Standing {
    club_id: if club is some(move) { move.team_id } else { @club_id },
    national_side_id: if side is some(move) { move.team_id } else { @national_side_id },
    is_retired: @is_retired or club?.action == some(:retire),
  }
}

// The ids of the teams that someone joins or leaves, in order.
pub fn changed_teams(shifted: [Shift]) -> List<Int> {
  var ids = Set<Int>()
  for shift in shifted {
    for (from, to) in [
      (shift.before.club_id, shift.after.club_id),
      (shift.before.national_side_id, shift.after.national_side_id),
    ] {
      if from == to { continue }
      if from is some(id) { ids.add(id) }
      if to is some(id) { ids.add(id) }
    }
  }

  ids.keys().sorted()
}

// Changes the squad, and leaves the formations to be repaired.
pub fn move_players(edit edited: Team, shifted: [Shift]) {
  var leaving = Set<Int>()
  for shift in shifted {
    if shift.after.is_in(edited) {
      edited.squad[shift.id] = shift.details
    } else if shift.before.is_in(edited) {
      leaving.add(shift.id)
    }
  }

  edited.squad.retain((id, _) => not leaving.has(id))
}
