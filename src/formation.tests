import ./samples { open_plan, real, squad_of }

// New placeholders are numbered from 100.
fn duties_of(take squad: Squad, planned: PlannedDuties) -> Duties {
  var next_id = 100
  build(edit squad, edit next_id, Plan { ..open_plan(), duties: planned }).duties
}

// The last of these is a reserve.
fn few_players() -> Squad {
  squad_of([
    real(90, [:goalkeeper]),
    real(30, [:striker]),
    real(20, [:left_back]),
    real(80, [:goalkeeper]),
  ])
}

test "the best starter is captain, and the best real outfielder takes the kicks" {
  expect duties_of(few_players(), PlannedDuties {})
    == Duties { captain: 1, penalties: 2, free_kicks: 2, corners: 2 }
}

test "a starter keeps a duty, even the goalkeeper, but a reserve or a placeholder doesn't" {
  planned = PlannedDuties { captain: 3, penalties: 1, free_kicks: 4, corners: 100 }
  expect duties_of(few_players(), planned)
    == Duties { captain: 3, penalties: 1, free_kicks: 2, corners: 2 }
}

test "with no real outfielder, a placeholder takes the kicks" {
  expect duties_of(squad_of([real(10, [:goalkeeper])]), PlannedDuties {})
    == Duties { captain: 1, penalties: 100, free_kicks: 100, corners: 100 }
}

test "of equal starters, the one who was entered first inherits, wherever they play" {
  (first, second): (player.Position, player.Position) =
    each((:striker, :left_back), (:left_back, :striker))
  expect duties_of(squad_of([real(50, [first]), real(50, [second])]), PlannedDuties {})
    == Duties { captain: 1, penalties: 1, free_kicks: 1, corners: 1 }
}
