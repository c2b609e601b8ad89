import ./samples { real }

// Club 1 and national side 3 have player 1. Player 2 has no team, 3 has retired, and 4 is a
// placeholder. Team 2 is another club.
fn people() -> Map<Int, Person> {
  striker = real(70, [:striker])
  free = Standing { club_id: none, national_side_id: none, is_retired: false }
  Map.of(
    [
      Person {
        id: 1,
        details: striker,
        standing: Standing { ..free, club_id: 1, national_side_id: 3 },
      },
      Person { id: 2, details: striker, standing: free },
      Person { id: 3, details: striker, standing: Standing { ..free, is_retired: true } },
      Person {
        id: 4,
        details: player.placeholder(:striker),
        standing: Standing { ..free, club_id: 1 },
      },
    ],
    person => (person.id, person),
  )
}

fn move(player_id: Int, action: Action, team_id: Int? = none) -> Move {
  Move { player_id, action, team_id }
}

fn faults(moves: [Move]) -> List<(Int, Fault)> {
  kinds = Map.of_pairs([(1, Kind.club), (2, Kind.club), (3, Kind.national)])
  problems(moves, people(), kinds).map(problem => (problem.move, problem.code))
}

test "a move that's bad in several ways gets the first code" {
  expect faults([move(9, :transfer, 9), move(9, :retire)])
    == [(0, :no_such_player), (1, :no_such_player)]
  expect faults([move(4, :transfer, 9), move(4, :retire)]) == [(0, :placeholder), (1, :placeholder)]
  expect faults([move(3, :transfer, 3), move(3, :call_up, 3), move(3, :retire)])
    == [(0, :no_such_team), (1, :retired), (2, :moved_twice)]
}

test "a player may have one move of each kind, or one retirement alone" {
  expect faults([move(1, :transfer, 2), move(1, :leave_national_side), move(2, :retire)]) == []
  expect faults([move(1, :retire), move(2, :retire), move(1, :retire)])
    == [(0, :moved_twice), (2, :moved_twice)]
  expect faults([move(1, :call_up, 3), move(1, :transfer, 1), move(1, :transfer, 1)])
    == [(0, :moved_twice), (1, :moved_twice), (2, :moved_twice)]
  expect faults([move(1, :leave_club), move(1, :transfer, 9)])
    == [(0, :moved_twice), (1, :no_such_team)]
}

test "a move to where the player already is shifts nobody" {
  idle = each(
    move(1, :transfer, 1),
    move(1, :call_up, 3),
    move(2, :leave_club),
    move(3, :leave_national_side),
    move(3, :retire),
  )

  expect faults([idle]) == [] and shifts([idle], people()) == []
}

test "a transfer changes the two clubs, and a retirement changes both of a player's teams" {
  expect changed_teams(shifts([move(1, :transfer, 2)], people())) == [1, 2]
  expect changed_teams(shifts([move(2, :transfer, 2), move(1, :retire)], people())) == [1, 2, 3]
  expect shifts([move(2, :retire)], people()).map(shift => shift.after.is_retired) == [true]
}

test "a move has a team just if its action needs one" {
  action = each(Action.all)
  (extra, has_team) = each(("", false), (`,"team_id":1`, true))
  start = `{"player_id":1,"action":"` + action.name + `"`
  expect (json.try_decode<Move>(start + extra + "}") is not none)
    == (has_team == (action is :transfer | :call_up))
  expect json.try_decode<Move>(start + `,"team_id":null}`) is none
}
