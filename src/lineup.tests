import ./samples { real, squad_of }

fn striker(player_id: Int?) -> PlannedSlot { PlannedSlot { position: :striker, player_id } }

// New placeholders are numbered from 100.
fn filled(edit squad: Squad, plan: [PlannedSlot]) -> List<Int> {
  var next_id = 100
  fill(edit squad, edit next_id, plan).map(slot => slot.player_id)
}

test "a slot is refilled if its player has left, can't play there or is named twice" {
  var squad = squad_of([real(50, [:striker]), real(60, [:striker]), real(99, [:goalkeeper])])
  expect filled(edit squad, [striker(1), striker(each(7, 3, 1))]) == [1, 2]
  expect squad.size == 3
}

test "a hole that no reserve can fill gets a marked placeholder" {
  var squad = squad_of([real(99, [:goalkeeper])])
  expect filled(edit squad, [striker(none), striker(none)]) == [100, 101]
  expect squad[100].name == "Placeholder striker" and squad[100].is_placeholder
  expect squad[100].positions == [Position.striker]
}

test "a placeholder keeps its slot, and a spare one is used before another is created" {
  var squad = squad_of([player.placeholder(:striker), player.placeholder(:striker)])
  expect filled(edit squad, [striker(none), striker(1), striker(none)]) == [2, 1, 100]
}

test "a real player replaces a placeholder, even one with a higher rating" {
  var squad =
    squad_of([player.placeholder(:striker), player.placeholder(:striker), real(1, [:striker])])
  expect filled(edit squad, [striker(1), striker(2)]) == [3, 2]
}
