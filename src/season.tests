// Plays random seasons through the API, beside a model that's written from the spec's words and
// calls none of the server's code.
import json { Json }
import keys
import server/scenarios { Reply }
import ./formation { Duty }
import ./helpers {
  add_player, add_team, call_up_to, contents_of, is_refused, lead, release_edition, start_edition,
  transfer_to, with_server,
}
import ./player { Position }
import ./reports { Person, PlayerChange, TeamChange, Unfinished, all_pages, teams_in }
import ./samples { four_four_two, four_two_three_one }
import ./sheets { Lineup, Place, Sheet, expect_repaired, sheets_of }
import ./team { Kind }
import ./window_requests { Ask, preview_window, save_window, undo_window, windows_of }

with scenarios, Keys, keys.KeyChecks = helpers.fake_keys()

// Chooses a player or a team from those there have been, so it may be one that's gone.
type Pick = Int where 0 <= it <= 11

// A season's players share three positions, so that they compete. This has a bit for each.
type Skill = Int where 1 <= it <= 7

// With so few there are ties, and the lowest is below a placeholder's rating.
table Grade | rating: Int {
  poor      | 30
  fair      | 60
  good      | 70
  great     | 80
}

type Occasion = home | away
type Shape = flat | staggered

type Deed = transfer | call_up | leave_club | leave_national_side | retire
data Wish { who: Pick, deed: Deed, to: Pick }

// Anyone at all would seldom be accepted. A squad's members include its placeholders.
type Nominee = anyone(Pick) | member(Pick) | real_starter(Pick)

type Step =
  | transfer(Pick, Pick)
  | leave_club(Pick)
  | call_up(Pick, Pick)
  | drop(Pick)
  | retire(Pick)
  | come_back(Pick)
  | add_player(Skill, Grade)
  | sign_an_eleven(Pick)  // Otherwise no team would ever be free of placeholders.
  | retrain(Pick, Skill)
  | regrade(Pick, Grade)
  | rename_player(Pick)
  | add_team(Kind)
  | rename_team(Pick)
  | disband(Pick)
  | save_formation(Pick, Occasion, Shape, Pick, Duty)
  | send_back(Pick, Duty, Pick)  // As it's read, and then with the duty given to one of its slots.
  | remove_formation(Pick, Occasion)
  | set_duties(Pick, [(Duty, Nominee); 2])
  | window([Wish; 3])
  | undo(Pick)  // It counts back from the latest window that's still listed.

// `plans` has each formation as it was last seen, or as it has been asked for since.
data Side {
  id: Int,
  name: Text,
  kind: Kind,
  plans: Map<Text, Lineup> = Map(),
  is_gone: Bool = false,
}

// Each player and each team that a window changed, as it was before and after.
data Window { id: Int, people: List<(Person, Person)>, teams: List<(Sheet, Sheet)> }

data Season {
  year: Int,
  favored: [Position; 3],
  people: List<Person> = [],
  sides: List<Side> = [],
  windows: List<Window> = [],
}

fn Season.positions_for(self, skill: Skill) -> List<Position> {
  Position.all.filter(position => {
    [0, 1, 2].any(bit => @favored[bit] == position and ((skill >> bit) & 1) == 1)
  })
}

fn Season.person(self, pick: Size) -> edit Person { @people[pick % @people.size] }
fn Season.side(self, pick: Pick) -> edit Side { @sides[pick % @sides.size] }
fn Season.player_path(self, pick: Pick) -> Text { "/editions/{@year}/players/{@person(pick).id}" }
fn Season.team_path(self, pick: Pick) -> Text { "/editions/{@year}/teams/{@side(pick).id}" }

fn Person.is_in(self, side: Side) -> Bool {
  @club_id == some(side.id) or @national_side_id == some(side.id)
}

fn Season.add_person(edit self, positions: [Position], grade: Grade) {
  id = add_player(@year, grade.rating, positions)
  @people.push(Person { id, name: "Rated {grade.rating}", positions, rating: grade.rating })
}

fn Season.join(edit self, who: Size, kind: Kind, pick: Pick) {
  choices = @sides.filter(side => side.kind == kind)
  (to, year) = (choices[pick % choices.size], @year)
  edit person = @person(who)
  reply = match kind {
    :club => transfer_to(year, person.id, to.id)
    :national => call_up_to(year, person.id, to.id)
  }

  expect reply.status() == if to.is_gone { 422 } else if person.is_retired { 409 } else { 200 }
  if to.is_gone or person.is_retired { return }
  if kind == :club { person.club_id = to.id } else { person.national_side_id = to.id }
}

// The editor names one player, if they're in the squad and fit the shape, and gives them a duty.
fn Season.plan(self, side: Side, shape: Shape, who: Pick, duty: Duty) -> Lineup {
  positions = if shape == :flat { four_four_two } else { four_two_three_one }
  var plan = Lineup {
    slots: positions.map(position => Place { position, player_id: none }),
    duties: Map(),
  }

  person = @person(who)
  if person.is_in(side) and positions.find_last_where(it => person.positions.has(it)) is some(at) {
    plan.slots[at].player_id = person.id
    plan.duties[duty.name] = person.id
  }

  plan
}

fn Season.send_back(edit self, pick: Pick, duty: Duty, at: Int) {
  teams = sheets_of(@year)
  team = teams.get(@side(pick).id) else return
  for name, saved in team.formations {
    (path, before) = ("{@team_path(pick)}/formations/{name}", sheets_of(@year))
    expect lead().put(path, json.encode(saved)).status() == 200 and sheets_of(@year) == before

    // A placeholder can only have a duty that it would inherit.
    named = team.member(saved.slots[at].player_id)
    var plan = copy saved
    plan.duties[duty.name] = named.id
    reply = lead().put(path, json.encode(plan))
    if named.is_placeholder and sheets.heir(saved, team, duty.name) != named.id {
      expect is_refused(reply, 409, "placeholder")
      expect sheets_of(@year) == before
    } else {
      expect reply.status() == 200 and sheets_of(@year)[team.id].formations[name] == plan
      @side(pick).plans[name] = plan
    }
  }
}

fn Season.amend(self, who: Pick, body: Str) {
  expect lead().patch(@player_path(who), body).status() == 200
}

fn Season.id_of(self, nominee: Nominee, team: Sheet) -> Int {
  (choices, pick) = match nominee {
    :anyone(pick) => (@people.map(person => person.id), pick)
    :member(pick) => (team.squad.map(member => member.id), pick)
    :real_starter(pick) => {
      ids = @people.map(person => person.id)
      (ids.filter(id => team.formations.any((_, saved) => saved.has(id))), pick)
    }
  }

  if choices.is_empty() { 999 } else { choices[pick % choices.size] }
}

// The ids are in the order of the duties.
fn refusal_of_duties(team: Sheet, ids: [Int]) -> (Int, Text)? {
  if team.formations.is_empty() { return (409, "no_formation") }
  if ids.first_where(id => not team.squad.any(it => it.id == id and not it.is_placeholder))
      is some(bad) {
    return if team.squad.any(it => it.id == bad) {
      (409, "placeholder")
    } else {
      (422, "not_in_squad")
    }
  }

  all_start = team.formations.all((_, saved) => ids.all(id => saved.has(id)))
  if all_start { none } else { (422, "not_in_lineup") }
}

fn Season.set_duties(edit self, pick: Pick, wanted: [(Duty, Nominee)]) {
  (path, teams) = ("{@team_path(pick)}/duties", sheets_of(@year))
  team = teams.get(@side(pick).id) else {
    expect lead().patch(path, `{"captain":1}`).status() == 404
    return
  }

  named = Map.of(wanted, ((duty, nominee)) => (Text(duty.name), @id_of(nominee, team)))
  reply = lead().patch(path, json.encode(named))
  now = sheets_of(@year)
  if refusal_of_duties(team, sheets.duty_names.filter_map(duty => named.get(duty))) is some(why) {
    expect (reply.status(), reply.text_at("code")) == why and now == teams
    return
  }

  var expected = copy teams
  for _, edit saved in expected[team.id].formations {
    for duty, id in named { saved.duties[duty] = id }
  }

  expect reply.status() == 200 and now == expected
  expect teams_in(reply) == reports.team_changes(teams, now)
  @side(pick).plans = expected[team.id].formations
}

fn Season.ask_for(self, wish: Wish) -> Ask {
  choices = @sides.filter(side => (side.kind == :club) == (wish.deed == :transfer))
  team_id: Int? = if wish.deed is :transfer | :call_up {
    choices[wish.to % choices.size].id
  } else {
    none
  }

  Ask { player_id: @person(wish.who).id, action: wish.deed.name, team_id }
}

fn Season.fault_of(self, ask: Ask, asks: [Ask]) -> Text? {
  if @sides.any(side => side.is_gone and ask.team_id == some(side.id)) { return "no_such_team" }
  if ask.team_id is not none and @people.any(it => it.id == ask.player_id and it.is_retired) {
    return "retired"
  }

  actions = asks.filter(other => other.player_id == ask.player_id).map(other => other.action)
  is_one_of_each = actions.size == 2
    and (actions.has("transfer") or actions.has("leave_club"))
    and (actions.has("call_up") or actions.has("leave_national_side"))
  if actions.size == 1 or is_one_of_each { none } else { "moved_twice" }
}

fn Season.send_window(edit self, wishes: [Wish]) {
  asks = wishes.map(wish => @ask_for(wish))
  (people, teams) = (copy @people, sheets_of(@year))
  previews = [asks, asks.reversed(), asks[1..] + asks[..1]].map(order => preview_window(order))
  reply = save_window(asks)
  bad = List
    .filled_by(asks.size, at => at)
    .filter_map(at => @fault_of(asks[at], asks).map(code => (at, code)))
  if not bad.is_empty() {
    expect reply.status() == 422 and previews[0].body == reply.body
    expect bad == List.filled_by(reply.int_at("problems.size"), at => {
      (reply.int_at("problems.{at}.move"), reply.text_at("problems.{at}.code"))
    })

    return
  }

  for wish in wishes {
    team_id = @ask_for(wish).team_id
    edit person = @person(wish.who)
    match wish.deed {
      :transfer | :leave_club => person.club_id = team_id
      :call_up | :leave_national_side => person.national_side_id = team_id
      :retire => person = Person {
        ..person,
        is_retired: true,
        club_id: none,
        national_side_id: none,
      }
    }
  }

  now = sheets_of(@year)
  expect reply.status() == 201 and teams_in(reply) == reports.team_changes(teams, now)
  for preview in previews { expect preview.json_at("teams") == reply.json_at("teams") }
  @windows.push(Window {
    id: reply.int_at("id"),
    people: List
      .filled_by(people.size, at => (people[at], @people[at]))
      .filter(((was, is_now)) => was != is_now),
    teams: teams.map((id, was) => (was, now[id])).filter(((was, is_now)) => was != is_now),
  })
}

fn Person.unnamed(self) -> Person { Person { ..self, name: "", rating: 0 } }

fn unnamed(team: Sheet) -> Sheet {
  Sheet {
    ..team,
    name: "",
    squad: team.squad.map(it => sheets.Member { ..it, name: "", rating: 0 }),
  }
}

fn Season.undo(edit self, back: Pick) {
  if @windows.is_empty() { return }
  at = @windows.size - 1 - back % @windows.size
  (window, teams) = (copy @windows[at], sheets_of(@year))
  reply = undo_window(window.id)
  now = sheets_of(@year)
  is_as_left = window.people.all(((_, left)) => @people.any(it => it.unnamed() == left.unnamed()))
    and window.teams.all(((_, left)) => teams.any((_, it) => unnamed(it) == unnamed(left)))
  if not is_as_left {
    expect is_refused(reply, 409, "changed_since") and now == teams
    return
  }

  expect reply.status() == 200 and teams_in(reply) == reports.team_changes(teams, now)
  for id, sheet in teams {
    if window.teams.first_where(((was, _)) => was.id == id) is some((was, _)) {
      expect unnamed(now[id]) == unnamed(was)
      expect now[id].squad.filter(it => it.is_placeholder)
        == was.squad.filter(it => it.is_placeholder)
      for edit side in @sides {
        if side.id == id { side.plans = was.formations }
      }
    } else {
      expect now[id] == sheet
    }
  }

  for (was, _) in window.people {
    for edit person in @people {
      if person.id == was.id {
        person = Person { ..was, name: person.name, rating: person.rating }
      }
    }
  }

  _ = @windows.remove(at)
}

// Takes the step on the server and in the model.
fn Season.play(edit self, step: Step) {
  match step {
    :transfer(who, to) => @join(who, :club, to)
    :call_up(who, to) => @join(who, :national, to)
    :leave_club(who) => {
      expect lead().delete("{@player_path(who)}/club").status() == 200
      @person(who).club_id = none
    }
    :drop(who) => {
      expect lead().delete("{@player_path(who)}/national-side").status() == 200
      @person(who).national_side_id = none
    }
    :retire(who) => {
      expect lead().put("{@player_path(who)}/retirement", "").status() == 200
      edit person = @person(who)
      person = Person { ..person, is_retired: true, club_id: none, national_side_id: none }
    }
    :come_back(who) => {
      expect lead().delete("{@player_path(who)}/retirement").status() == 204
      @person(who).is_retired = false
    }
    :add_player(skill, grade) => @add_person(@positions_for(skill), grade)
    :sign_an_eleven(to) => for position in four_four_two {
      @add_person([position], :fair)
      @join(@people.size - 1, :club, to)
    }
    :retrain(who, skill) => {
      positions = @positions_for(skill)
      @amend(who, json.object().put("positions", positions).finish())
      @person(who).positions = positions
    }
    :regrade(who, grade) => {
      @amend(who, json.object().put("rating", grade.rating).finish())
      @person(who).rating = grade.rating
    }
    :rename_player(who) => {
      @amend(who, json.object().put("name", "Ivo").finish())
      @person(who).name = "Ivo"
    }
    :add_team(kind) =>
      @sides.push(Side { id: add_team(@year, "Rovers", kind), name: "Rovers", kind })
    :rename_team(pick) => {
      reply = lead().patch(@team_path(pick), `{"name":"United"}`)
      expect reply.status() == if @side(pick).is_gone { 404 } else { 204 }
      @side(pick).name = "United"
    }
    :disband(pick) => {
      expect lead().delete(@team_path(pick)).status() == if @side(pick).is_gone { 404 } else { 204 }
      @side(pick).is_gone = true
      id = @side(pick).id
      for edit person in @people {
        if person.club_id == some(id) { person.club_id = none }
        if person.national_side_id == some(id) { person.national_side_id = none }
      }
    }
    :save_formation(pick, occasion, shape, who, duty) => {
      plan = @plan(@side(pick), shape, who, duty)
      reply = lead().put("{@team_path(pick)}/formations/{occasion}", json.encode(plan))
      expect reply.status() == if @side(pick).is_gone { 404 } else { 200 }
      @side(pick).plans[occasion.name] = plan
    }
    :send_back(pick, duty, at) => @send_back(pick, duty, at % 11)
    :remove_formation(pick, occasion) => {
      was_saved = @side(pick).plans.swap_remove(occasion.name) is not none
      reply = lead().delete("{@team_path(pick)}/formations/{occasion}")
      expect reply.status() == if was_saved and not @side(pick).is_gone { 204 } else { 404 }
    }
    :set_duties(pick, wanted) => @set_duties(pick, wanted)
    :window(wishes) => @send_window(wishes)
    :undo(back) => @undo(back)
  }
}

// Compares each team with the model, and keeps its formations for the next step.
fn Season.expect_teams(edit self, teams: Map<Int, Sheet>) {
  expect teams.keys() == @sides.filter(side => not side.is_gone).map(side => side.id)
  for edit side in @sides {
    now = teams.get(side.id) else continue
    expect now.name == side.name and now.kind == side.kind
    expect now.squad
        .filter(member => not member.is_placeholder)
        .map(member => (member.id, member.name, member.positions, member.rating))
      == @people
        .filter(person => person.is_in(side))
        .map(person => (person.id, person.name, person.positions, person.rating))

    expect now.squad.all(member => {
      not member.is_placeholder or now.formations.any((_, saved) => saved.has(member.id))
    })

    expect now.formations.keys() == side.plans.keys().sorted()
    for name, saved in now.formations { expect_repaired(side.plans[name], saved, now) }
    side.plans = now.formations
  }
}

// There are two clubs and two national sides. All six players are in the first of each.
fn set_up(favored: [Position; 3], skills: [Skill; 6]) -> Season {
  var season = Season { year: 2027, favored }
  _ = start_edition(2027)
  for kind in [Kind.club, :club, :national, :national] { season.play(:add_team(kind)) }
  for who, grade in [Grade.fair, :great, :fair, :poor, :good, :great] {
    season.play(:add_player(skills[who], grade))
    season.play(:transfer(who, 0))
    season.play(:call_up(who, 0))
  }

  season.play(:save_formation(0, :away, :staggered, 3, :corners))
  for pick in 0..3 {
    season.play(:save_formation(pick, :home, :flat, 0, :penalties))
  }

  teams = sheets_of(2027)
  season.expect_teams(teams)
  season.expect_reports(teams, [], Map())
  season
}

fn Season.expect_reports(
  self,
  teams: Map<Int, Sheet>,
  people_before: [Person],
  teams_before: Map<Int, Sheet>,
) {
  path = "/editions/{@year}"
  expect all_pages<PlayerChange>("{path}/changes/players")
    == reports.player_changes(people_before, @people)
  expect all_pages<TeamChange>("{path}/changes/teams") == reports.team_changes(teams_before, teams)
  expect all_pages<Unfinished>("{path}/placeholders") == reports.unfinished_teams(teams)
}

fn play_season(favored: [Position; 3], skills: [Skill; 6], steps: [Step]) {
  var season = set_up(favored, skills)
  expect release_edition(2027).status() == 200 and start_edition(2028).status() == 201
  season.year = 2028
  (released, last_year, people_last_year) = (contents_of(2027), sheets_of(2027), copy season.people)
  var before = sheets_of(2028)
  expect before == last_year

  for step in steps {
    season.play(step)
    after = sheets_of(2028)
    season.expect_teams(after)
    season.expect_reports(after, people_last_year, last_year)
    expect windows_of(2028).map(listed => listed.id) == season.windows.map(window => window.id)
    for id, was in before {
      is_left_alone = match step {
        :transfer(_, _) | :leave_club(_) => was.kind == :national
        :call_up(_, _) | :drop(_) => was.kind == :club
        else => false
      }

      if is_left_alone { expect after[id] == was }
    }

    before = after
  }

  expect contents_of(2027) == released
}

test "every rule holds after each step of a season" (
  favored: [Position; 3],
  skills: [Skill; 6],
  steps: [Step; 14],
) {
  set_time_limit(5m)
  with_server(() => play_season(favored, skills, steps))
}

// Among all the other steps, a window and its undo would seldom meet.
test "every rule holds when windows are undone after other work" (
  favored: [Position; 3],
  skills: [Skill; 6],
  rounds: [([Wish; 3], Step, Pick); 4],
) {
  set_time_limit(5m)
  steps = rounds.flat_map(((wishes, other, back)) => [Step.window(wishes), other, :undo(back)])
  with_server(() => play_season(favored, skills, steps))
}

fn wish(who: Pick, deed: Deed, to: Pick = 0) -> Wish { Wish { who, deed, to } }

// A quick run draws only a few seasons, so this one has every kind of step.
test "every rule holds in a season that has a little of everything" {
  set_time_limit(5m)
  with_server(
    () => play_season(
      [:goalkeeper, :striker, :left_wing],
      [2, 3, 2, 6, 1, 2],
      [
        :window([wish(1, :transfer, 1), wish(1, :leave_national_side), wish(4, :retire)]),
        :window([wish(0, :retire), wish(4, :transfer), wish(0, :call_up)]),
        :window([wish(0, :transfer, 1), wish(1, :transfer), wish(5, :call_up, 1)]),
        :undo(1),
        :regrade(3, :great),
        :undo(0),
        :undo(0),
        :regrade(3, :poor),
        :set_duties(0, [(:corners, :anyone(4)), (:captain, :anyone(5))]),
        :set_duties(0, [(:penalties, :anyone(1)), (:captain, :anyone(3))]),
        :set_duties(2, [(:free_kicks, :real_starter(0)), (:corners, :member(11))]),
        :set_duties(2, [(:free_kicks, :real_starter(0)), (:corners, :real_starter(1))]),
        :set_duties(3, [(:captain, :anyone(0)), (:corners, :anyone(0))]),
        :send_back(0, :penalties, 4),
        :send_back(1, :captain, 0),
        :send_back(1, :corners, 0),
        :send_back(2, :captain, 9),
        :transfer(1, 1),
        :retire(5),
        :call_up(0, 1),
        :save_formation(3, :home, :staggered, 0, :free_kicks),
        :retrain(4, 4),
        :regrade(2, :great),
        :rename_player(3),
        :add_player(1, :poor),
        :transfer(6, 0),
        :save_formation(0, :home, :staggered, 6, :captain),
        :sign_an_eleven(1),
        :retire(7),
        :leave_club(0),
        :drop(4),
        :transfer(5, 0),
        :come_back(5),
        :add_team(:club),
        :rename_team(2),
        :remove_formation(0, :away),
        :disband(1),
        :transfer(2, 1),
        :set_duties(1, [(:captain, :anyone(0)), (:corners, :anyone(0))]),
        :disband(2),
      ],
    )
  )
}
