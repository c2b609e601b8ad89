import ./player { Position }
import ./samples { real, team_with }

test "one reserve fills the hole in every formation, and the duties pass on" {
  var next_id = 100
  var club =
    team_with([real(50, [:striker]), real(60, [:striker]), real(65, [:left_back])], edit next_id)
  _ = club.squad.swap_remove(11)
  club.repair(edit next_id)
  for _, saved in club.formations {
    expect saved.slots[9..].map(slot => slot.player_id) == [13, 10]
    expect Duty.all.all(duty => saved.duties.holder(duty) == 10)
  }
}

test "formations share a placeholder, which goes when a real player arrives" {
  var next_id = 100
  var club = team_with([], edit next_id)
  _ = club.squad.swap_remove(1)
  club.repair(edit next_id)
  expect club.formations.all((_, saved) => saved.slots[0].player_id == 100) and next_id == 101

  club.squad[12] = real(20, [:goalkeeper])
  club.repair(edit next_id)
  expect club.formations.all((_, saved) => saved.slots[0].player_id == 12)
  expect not club.squad.has(100)
}

type FewIds = Int where 1 <= it <= 14
type Step = leave(FewIds) | join(FewIds, player.Rating, Position, Position)

test "whoever comes and goes, a second repair changes nothing" (steps: List<Step>) {
  var next_id = 100
  var club = team_with([], edit next_id)
  for step in steps {
    match step {
      :leave(id) => _ = club.squad.swap_remove(id)
      :join(id, rating, first, second) => club.squad[id] = real(rating, [first, second])
    }

    club.repair(edit next_id)
    var again = copy club
    again.repair(edit next_id)
    expect again == club
  }
}

test "of two equal reserves, the one who was entered first is promoted, whoever signed first" {
  var next_id = 100
  var club = team_with([], edit next_id)
  for id in each([12, 13], [13, 12]) { club.squad[id] = real(50, [:goalkeeper]) }
  _ = club.squad.swap_remove(1)
  club.repair(edit next_id)
  expect club.formations.all((_, saved) => saved.slots[0].player_id == 12)
}
