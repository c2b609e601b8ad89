import ./samples { open_plan, real, team_with }

test "a departure shows who left, who took each slot and who took each duty" {
  var next_id = 100
  before = team_with([], edit next_id)
  var after = copy before
  _ = after.squad.swap_remove(11)
  after.repair(edit next_id)

  gone = Who { id: 11, name: "Rated 80", is_placeholder: false }
  stand_in = Who { id: 100, name: "Placeholder striker", is_placeholder: true }
  change = between(before, after)
  expect change.left == [gone] and change.joined == [stand_in]
  expect change.formations.map(each => each.name).join(" ") == "Home Away"
  for each in change.formations {
    expect each.status == :changed
    expect each.slots == [
      SlotChange {
        slot: 9,
        before: Starter { position: :striker, player: gone },
        after: Starter { position: :striker, player: stand_in },
      },
    ]

    expect each.duties.map(duty => duty.duty) == Duty.all
    expect each.duties.all(duty => duty.before == some(gone) and duty.after?.id == some(10))
  }
}

test "a team's new name is a change, but a player's isn't one of the team's" {
  var next_id = 100
  before = team_with([], edit next_id)
  var after = copy before
  after.name = "United"
  after.squad[11].name = "Ivo"
  change = between(before, after)
  expect change.previous_name == some("Rovers")
  expect change.joined.is_empty() and change.left.is_empty() and change.formations.is_empty()
}

test "everything about a team comes and goes with it" {
  var next_id = 100
  club = team_with([real(50, [:striker])], edit next_id)
  (new, gone) = (added(club), removed(club))
  expect new.status == :added and new.joined.size == 12 and new.left.is_empty()
  expect gone.status == :removed and gone.left == new.joined and gone.joined.is_empty()
  for (change, status) in [(new, Status.added), (gone, Status.removed)] {
    expect change.formations.size == 2
    for each in change.formations {
      expect each.status == status and each.slots.size == 11 and each.duties.size == 4
    }
  }
}

test "a slot's new position is a change, even with the same player" {
  var next_id = 100
  var before = team_with([], edit next_id)
  before.squad[11].positions.push(:left_wing)
  var after = copy before
  after.formations["Away"].slots[9].position = :left_wing
  [only] = between(before, after).formations else panic("one formation changed")
  expect only.name == "Away" and only.duties.is_empty()
  expect only.slots.map(slot => slot.after?.position) == [some(Position.left_wing)]
}
