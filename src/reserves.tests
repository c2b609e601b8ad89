import ./player { Player }
import ./samples { real, squad_of }

fn promoted(players: [Player], positions: [Position], take picks: Picks) -> Picks {
  promote(squad_of(players), positions, edit picks)
  picks
}

test "a hole goes to the best reserve who can play there, and a tie to the first entered" {
  players = [
    real(90, [:goalkeeper]),
    real(60, [:striker]),
    real(70, [:striker]),
    real(70, [:striker]),
  ]
  expect promoted(players, [:striker], [none]) == [some(3)]
  expect promoted(players, [:left_back], [none]) == [none]
  expect promoted([], [:striker], [none]) == [none]
}

test "a starter is neither dropped for a better reserve nor moved to fill a hole" {
  players = [real(50, [:left_back, :left_wing]), real(90, [:left_back])]
  expect promoted(players, [:left_back, :left_wing], [some(1), none]) == [some(1), none]
}

test "a versatile reserve takes the hole that nobody else can" {
  players = [real(80, [:center_back, :right_back]), real(70, [:center_back])]
  expect promoted(players, [:center_back, :right_back], [none, none]) == [some(2), some(1)]
}

// Tries every way to fill the holes, and returns the best count of filled ones and total rating.
fn best_by_trying_all(players: [Player], holes: [Position], used: [Int]) -> (Int, Int) {
  hole = holes.first() else return (0, 0)
  var best = best_by_trying_all(players, holes[1..], used)
  for at, candidate in players {
    if used.has(at) or not candidate.positions.has(hole) { continue }
    (filled, total) = best_by_trying_all(players, holes[1..], used + [at])
    if (filled + 1, total + candidate.rating) > best {
      best = (filled + 1, total + candidate.rating)
    }
  }

  best
}

// With only four positions, reserves often compete for a hole.
type FewPositions = Int where 0 <= it < 4
type Reserve { rating: player.Rating, first: FewPositions, second: FewPositions }

test "no choice of reserves fills more holes, or has a higher total rating" (
  bench: [Reserve; 6],
  wanted: [FewPositions; 5],
) {
  players = bench.map(r => real(r.rating, [Position.all[r.first], Position.all[r.second]]))
  holes = wanted.map(at => Position.all[at])
  chosen = promoted(players, holes, [none, none, none, none, none]).filter_map(pick => pick)
  expect (chosen.size, chosen.sum(id => Int(players[id - 1].rating)))
    == best_by_trying_all(players, holes, [])
}
