// A transfer window's moves, which happen together: which are bad, and where the rest leave each
// player and squad.
import json { Json }
import sql { Row }
import ./player { Player }
import ./team { Kind, Team }

// `kind` is the kind of team that the action changes. A retirement changes both.
pub table Action      | kind: Kind? | needs_team: Bool {
  transfer            | :club       | true
  call_up             | :national   | true
  leave_club          | :club       | false
  leave_national_side | :national   | false
  retire              | none        | false
}

pub data Move { player_id: Int, action: Action, team_id: Int? = none }
  where action.needs_team == (team_id is not none),
    "needs a team_id for a transfer or a call-up, and for no other action"

pub Move is Json { null_is_none = false }

fn Move.decides(self, kind: Kind) -> Bool { @action == :retire or @action.kind == some(kind) }

// All that a window can change about a player.
pub data Standing { club_id: Int?, national_side_id: Int?, is_retired: Bool }
pub Standing is Row

pub fn Standing.is_in(self, of: Team) -> Bool {
  some(of.id) == if of.kind == :club { @club_id } else { @national_side_id }
}

pub data Person { id: Int, details: Player, standing: Standing }
pub Person is Row

// ## Bad moves

pub type Fault = no_such_player | placeholder | no_such_team | retired | moved_twice

pub data Problem { move: Int, code: Fault }
pub Problem is Json

spec fn is_club_move(move: Move) -> Bool { move.action is :transfer | :leave_club | :retire }

spec fn is_national_move(move: Move) -> Bool {
  move.action is :call_up | :leave_national_side | :retire
}

// Two of the player's moves would decide their club, or their national side.
spec fn has_too_many(moves: [Move], id: Int) -> Bool {
  moves.count(move => move.player_id == id and is_club_move(move)) > 1
    or moves.count(move => move.player_id == id and is_national_move(move)) > 1
}

spec fn first_fault(
  move: Move,
  moves: [Move],
  people: Map<Int, Person>,
  kinds: Map<Int, Kind>,
) -> Fault? {
  person = people.get(move.player_id) else return :no_such_player
  if person.details.is_placeholder { return :placeholder }
  if move.team_id is some(id) {
    wanted: Kind = if move.action == :transfer { :club } else { :national }
    if kinds.get(id) != some(wanted) { return :no_such_team }
    if person.standing.is_retired { return :retired }
  }

  if has_too_many(moves, move.player_id) { :moved_twice } else { none }
}

// `people` and `kinds` have those of the moves' players and teams that exist, by id.
pub fn problems(moves: [Move], people: Map<Int, Person>, kinds: Map<Int, Kind>) -> List<Problem> {
  // It lists just the bad moves, in order, each with its first fault.
  claim every at, move in moves {
    first_fault(move, moves, people, kinds) is none or any each in result { each.move == at }
  }

  claim every each in result {
    0 <= each.move < moves.size
      and first_fault(moves[each.move], moves, people, kinds) == some(each.code)
  }

  claim every i in 1..result.size { result[i - 1].move < result[i].move }
  claim if result.is_empty() { moves_nobody_twice(moves) }

  twice = moved_twice(moves)
  var found = List<Problem>()
  for at, move in moves {
    if fault_of(move, people, kinds, twice) is some(code) { found.push(Problem { move: at, code }) }
  }

  found
}

fn fault_of(
  move: Move,
  people: Map<Int, Person>,
  kinds: Map<Int, Kind>,
  twice: Set<Int>,
) -> Fault? {
  person = people.get(move.player_id) else return :no_such_player
  if person.details.is_placeholder { return :placeholder }
  if move.team_id is some(team_id) {
    if kinds.get(team_id) != move.action.kind { return :no_such_team }
    if person.standing.is_retired { return :retired }
  }

  if twice.has(move.player_id) { :moved_twice } else { none }
}

// The players whose club, or whose national side, is decided by more than one move.
fn moved_twice(moves: [Move]) -> Set<Int> {
  claim every id: Int { result.has(id) == has_too_many(moves, id) }

  decided_twice(moves, :club).union(decided_twice(moves, :national))
}

fn decided_twice(moves: [Move], kind: Kind) -> Set<Int> {
  claim every id: Int {
    result.has(id) == (moves.count(move => move.player_id == id and move.decides(kind)) > 1)
  }

  var once = Set<Int>(), twice = Set<Int>()
  for at, move in moves {
    invariant every id: Int {
      seen = moves[..at].count(each => each.player_id == id and each.decides(kind))
      once.has(id) == (seen > 0) and twice.has(id) == (seen > 1)
    }

    if not move.decides(kind) { continue }
    if once.has(move.player_id) { twice.add(move.player_id) }
    once.add(move.player_id)
  }

  twice
}

// ## What the moves do

// A player whom a window changes.
pub data Shift { id: Int, details: Player, before: Standing, after: Standing }

// The player has the club that a move gives them, or else the one they had, and likewise for their
// national side and their retirement.
spec fn is_outcome(moves: [Move], id: Int, before: Standing, after: Standing) -> Bool {
  (if moves.any(move => move.player_id == id and is_club_move(move)) {
    any move in moves {
      move.player_id == id and is_club_move(move) and after.club_id == move.team_id
    }
  } else {
    after.club_id == before.club_id
  })
    and (if moves.any(move => move.player_id == id and is_national_move(move)) {
      any move in moves {
        move.player_id == id and is_national_move(move) and after.national_side_id == move.team_id
      }
    } else {
      after.national_side_id == before.national_side_id
    })
    and (after.is_retired
      == (before.is_retired or moves.any(move => move.player_id == id and move.action == :retire)))
}

spec fn moves_nobody_twice(moves: [Move]) -> Bool {
  every a in moves {
    every b in moves {
      if a.player_id == b.player_id
          and ((is_club_move(a) and is_club_move(b))
            or (is_national_move(a) and is_national_move(b))) {
        a == b
      }
    }
  }
}

// Since `is_outcome` allows one answer, the order of the moves can't matter.
pub proof fn order_makes_no_difference(
  one: [Move],
  other: [Move],
  id: Int,
  before: Standing,
  a: Standing,
  b: Standing,
) {
  require is_permutation(one, other) and moves_nobody_twice(one)
  require is_outcome(one, id, before, a) and is_outcome(other, id, before, b)
  claim a == b
}

// In the order of `people`, and not of the moves, which must have no problems.
pub fn shifts(moves: [Move], people: Map<Int, Person>) -> List<Shift> {
  proved require moves_nobody_twice(moves)
  claim every each in result {
    people.get(each.id) is some(person)
      and each.details == person.details
      and each.before == person.standing
      and each.after != each.before
      and is_outcome(moves, each.id, each.before, each.after)
  }

  claim every id, person in people {
    is_outcome(moves, id, person.standing, person.standing) or any each in result { each.id == id }
  }

  (clubs, sides) = (deciding(moves, :club), deciding(moves, :national))
  people
    .map((id, person) => Shift {
      id,
      details: person.details,
      before: person.standing,
      after: person.standing.after(clubs.get(id), sides.get(id)),
    })
    .filter(shift => shift.after != shift.before)
}

// The move that decides each player's team of this kind.
fn deciding(moves: [Move], kind: Kind) -> Map<Int, Move> {
  claim every id, move in result {
    move.player_id == id and move.decides(kind) and moves.has(move)
  }

  claim every move in moves {
    if move.decides(kind) { result.has(move.player_id) }
  }

  var found = Map<Int, Move>()
  for move in moves {
    if move.decides(kind) { found[move.player_id] = move }
  }

  found
}

fn Standing.after(self, club: Move?, side: Move?) -> Standing {
  Standing {
    club_id: if club is some(move) { move.team_id } else { @club_id },
    national_side_id: if side is some(move) { move.team_id } else { @national_side_id },
    is_retired: @is_retired or club?.action == some(:retire),
  }
}

// The ids of the teams that someone joins or leaves, in order.
pub fn changed_teams(shifted: [Shift]) -> List<Int> {
  var ids = Set<Int>()
  for shift in shifted {
    for (from, to) in [
      (shift.before.club_id, shift.after.club_id),
      (shift.before.national_side_id, shift.after.national_side_id),
    ] {
      if from == to { continue }
      if from is some(id) { ids.add(id) }
      if to is some(id) { ids.add(id) }
    }
  }

  ids.keys().sorted()
}

// Changes the squad, and leaves the formations to be repaired.
pub fn move_players(edit edited: Team, shifted: [Shift]) {
  var leaving = Set<Int>()
  for shift in shifted {
    if shift.after.is_in(edited) {
      edited.squad[shift.id] = shift.details
    } else if shift.before.is_in(edited) {
      leaving.add(shift.id)
    }
  }

  edited.squad.retain((id, _) => not leaving.has(id))
}
