// Teams as the API shows them, and what the notes say of their lineups. This calls none of the
// server's code.
import json { Json }
import ./helpers { listed }
import ./player { Position }
import ./team { Kind }

pub data Member {
  id: Int,
  name: Text,
  positions: List<Position>,
  rating: Int,
  is_placeholder: Bool,
}

// In a plan, a slot or a duty may name nobody.
pub data Place { position: Position, player_id: Int? }
pub data Lineup { slots: List<Place>, duties: Map<Text, Int> }
pub Lineup is Json

pub data Sheet {
  id: Int,
  name: Text,
  kind: Kind,
  squad: List<Member>,
  formations: Map<Text, Lineup>,
}

pub Sheet is Json

pub const duty_names: List<Text> = ["captain", "penalties", "free_kicks", "corners"]

// An edition's teams, by their ids.
pub fn sheets_of(year: Int) -> Map<Int, Sheet> {
  ids = listed<Int>("/editions/{year}/teams", "id")
  Map.of(ids, id => (id, json.decode_strict<Sheet>(helpers.sheet(year, id).body)))
}

pub fn Sheet.member(self, id: Int?) -> Member {
  copy @squad.first_where(member => some(member.id) == id) else panic("not in the squad")
}

pub fn Lineup.has(self, id: Int) -> Bool { @slots.any(place => place.player_id == some(id)) }

// Any real player comes before a placeholder, and equal ratings go to the first entered.
fn Member.rank(self) -> (Bool, Int, Int) { (@is_placeholder, -@rating, @id) }

// Who gets the duty if no real starter is named for it.
pub fn heir(lineup: Lineup, team: Sheet, duty: Str) -> Int {
  lineup.slots
    .filter(place => duty == "captain" or place.position != :goalkeeper)
    .map(place => team.member(place.player_id))
    .sorted_by(starter => starter.rank())[0].id
}

// `before` is the lineup as it was, or the plan that an editor sent.
pub fn expect_repaired(before: Lineup, after: Lineup, team: Sheet) {
  starters = after.slots.map(place => team.member(place.player_id))
  reserves = team.squad.filter(member => not member.is_placeholder and not after.has(member.id))
  expect starters.size == 11 and Set.of(starters.map(starter => starter.id)).size == 11
  expect after.slots.count(place => place.position == :goalkeeper) == 1

  for at, starter in starters {
    Place { position, player_id } = before.slots[at]
    expect after.slots[at].position == position and starter.positions.has(position)
    stayer = team.squad.first_where(
      member => some(member.id) == player_id and member.positions.has(position)
    )
    if stayer is some(member) and not member.is_placeholder {
      expect starter == member
      continue
    }

    if stayer is some(stand_in) and starter.is_placeholder { expect starter == stand_in }
    for reserve in reserves.filter(member => member.positions.has(position)) {
      expect starter.rank() < reserve.rank()
    }
  }

  expect after.duties.keys() == duty_names
  for duty, holder in after.duties {
    kept = starters.first_where(starter => {
      not starter.is_placeholder and before.duties.get(duty) == some(starter.id)
    })

    expect holder == (kept?.id else heir(after, team, duty))
  }
}
