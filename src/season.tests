// Plays random seasons through the API, beside a model that's written from the spec's words and
// calls none of the server's code.
import json { Json }
import keys
import server/scenarios
import ./helpers {
  add_player, add_team, contents_of, lead, release_edition, save_formation, select, start_edition,
  transfer_to, with_server,
}
import ./player { Position }
import ./samples { open_plan }

with scenarios, Keys, keys.KeyChecks = helpers.fake_keys()

data Member { id: Int, positions: List<Position>, rating: Int, is_placeholder: Bool }
data Place { position: Position, player_id: Int }
data Lineup { slots: List<Place>, duties: Map<Text, Int> }
data Sheet is Json { squad: List<Member>, formations: Map<Text, Lineup> }

// Players are 1 to 5. Teams 1 and 2 are clubs, and 3 is a national side.
type Someone = Int where 1 <= it <= 5
type Club = Int where 1 <= it <= 2
type Skill = keeper | forward | both

type Step =
  | transfer(Someone, Club)
  | call_up(Someone)
  | drop(Someone)
  | retire(Someone)
  | retrain(Someone, Skill)

data Person { club: Int?, is_selected: Bool, is_retired: Bool = false }

fn positions_for(skill: Skill) -> List<Position> {
  match skill {
    :keeper => [:goalkeeper]
    :forward => [:striker]
    :both => [:goalkeeper, :striker]
  }
}

fn sheets(year: Int) -> List<Sheet> {
  List.filled_by(3, at => json.decode<Sheet>(helpers.sheet(year, at + 1).body))
}

fn play(step: Step, edit people: Map<Int, Person>) {
  path = "/editions/2028/players"
  match step {
    :transfer(id, club) => {
      expect transfer_to(2028, id, club).status() == if people[id].is_retired { 409 } else { 200 }
      if not people[id].is_retired { people[id].club = club }
    }
    :call_up(id) => {
      expect select(2028, id, 3).status() == if people[id].is_retired { 409 } else { 200 }
      people[id].is_selected = not people[id].is_retired
    }
    :drop(id) => {
      expect lead().delete("{path}/{id}/national-side").status() == 200
      people[id].is_selected = false
    }
    :retire(id) => {
      expect lead().put("{path}/{id}/retirement", "").status() == 200
      people[id] = Person { club: none, is_selected: false, is_retired: true }
    }
    :retrain(id, skill) => {
      body = json.object().put("positions", positions_for(skill)).finish()
      expect lead().patch("{path}/{id}", body).status() == 200
    }
  }
}

fn expect_repaired(before: Lineup, after: Lineup, squad: [Member]) {
  starters = after.slots.map(place => place.player_id)
  expect starters.size == 11 and Set.of(starters).size == 11
  expect after.duties.size == 4 and after.duties.all((_, id) => starters.has(id))

  for at, place in after.slots {
    starter =
      squad.first_where(member => member.id == place.player_id) else panic("not in the squad")
    expect place.position == before.slots[at].position and starter.positions.has(place.position)
    able =
      squad.filter(member => not member.is_placeholder and member.positions.has(place.position))
    if able.any(member => member.id == before.slots[at].player_id) {
      expect starter.id == before.slots[at].player_id
    } else {
      for reserve in able.filter(member => not starters.has(member.id)) {
        expect not starter.is_placeholder and starter.rating >= reserve.rating
      }
    }
  }
}

fn listed_ids(path: Str) -> List<Int> {
  reply = lead().get(path)
  List.filled_by(reply.int_at("items.size"), at => reply.int_at("items.{at}.id"))
}

test "every rule holds after each step of a season" (skills: [Skill; 5], steps: [Step; 8]) {
  set_time_limit(5m)
  with_server(() => {
    _ = start_edition(2027)
    _ = [
      add_team(2027, "Rovers", :club),
      add_team(2027, "City", :club),
      add_team(2027, "Valdoria", :national),
    ]
    var people = Map<Int, Person>()
    for at, skill in skills {
      id = add_player(2027, [60, 80, 60, 30, 70][at], positions_for(skill))
      _ = (transfer_to(2027, id, 1), select(2027, id, 3))
      people[id] = Person { club: 1, is_selected: true }
    }

    for (id, name) in [(1, "Home"), (1, "Away"), (2, "Home"), (3, "Home")] {
      expect save_formation(2027, id, name, open_plan()).status() == 200
    }

    expect release_edition(2027).status() == 200 and start_edition(2028).status() == 201
    (released, last_year) = (contents_of(2027), sheets(2027))
    var before = sheets(2028)
    for step in steps {
      play(step, edit people)
      after = sheets(2028)
      if step is :transfer(_, _) { expect after[2] == before[2] }
      for at, now in after {
        belongs = people.keys().filter(id => if at == 2 {
          people[id].is_selected
        } else {
          people[id].club == some(at + 1)
        })

        expect now.squad.filter(member => not member.is_placeholder).map(member => member.id)
          == belongs
        expect now.formations.keys() == before[at].formations.keys()
        for name, saved in now.formations {
          expect_repaired(before[at].formations[name], saved, now.squad)
        }
      }

      before = after
    }

    differing = [1, 2, 3].filter(id => {
      (was, now) = (last_year[id - 1], before[id - 1])
      was.formations != now.formations or was.squad.map(m => m.id) != now.squad.map(m => m.id)
    })

    expect listed_ids("/editions/2028/changes/teams") == differing
    expect contents_of(2027) == released
  })
}
