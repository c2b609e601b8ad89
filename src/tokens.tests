// Removing an account ends every token that came from it.
import keys
import tasks
import server/scenarios { TestClient }
import ./helpers { contents_of, keep_draft_busy, lead, listed, set_up_league, with_server }

with scenarios, Keys, keys.KeyChecks = helpers.fake_keys()

const ana = 2
const bo = 3
const cy = 4
const di = 5

fn give_token(giver: TestClient, id: Int) -> TestClient {
  helpers.with_token("account {id}", giver.post("/accounts/{id}/token", "").text_at("token"))
}

data Staff { ana: TestClient, bo: TestClient, cy: TestClient, di: TestClient }

// Ana's token and Di's come from the admin, Bo's from Ana, and Cy's from Bo.
fn set_up_staff() -> Staff {
  for body in [
    `{"name":"Ana","role":"lead"}`,
    `{"name":"Bo","role":"lead"}`,
    `{"name":"Cy","role":"editor"}`,
    `{"name":"Di","role":"editor"}`,
  ] {
    expect lead().post("/accounts", body).status() == 201
  }

  as_ana = give_token(lead(), ana)
  as_bo = give_token(as_ana, bo)
  Staff { ana: as_ana, bo: as_bo, cy: give_token(as_bo, cy), di: give_token(lead(), di) }
}

fn remove(id: Int) { expect lead().delete("/accounts/{id}").status() == 204 }

fn statuses(clients: [TestClient]) -> List<Int> {
  clients.map(client => client.get("/editions").status())
}

test "a removal ends the tokens that the account handed out, and those handed out with them" {
  with_server(() => {
    staff = set_up_staff()
    remove(ana)
    expect statuses([staff.ana, staff.bo, staff.cy, staff.di]) == [401, 401, 401, 200]
    expect listed<Int>("/accounts", "id") == [1, bo, cy, di]
    expect listed<Bool>("/accounts", "has_token") == [true, false, false, true]
    expect statuses([give_token(lead(), bo)]) == [200]
  })
}

test "a removal leaves the token of whoever gave that account its own" {
  with_server(() => {
    staff = set_up_staff()
    remove(bo)
    expect statuses([staff.ana, staff.cy, staff.di]) == [200, 401, 200]
  })
}

test "replacing a token ends just that one, and doesn't save those that came from it" {
  with_server(() => {
    staff = set_up_staff()
    _ = give_token(lead(), ana)
    expect statuses([staff.ana, staff.bo, staff.cy]) == [401, 200, 200]
    new_bo = give_token(lead(), bo)
    remove(ana)
    expect statuses([new_bo, staff.cy]) == [200, 401]
  })
}

test "a lead can't outlast a removal by replacing their own token" {
  with_server(() => {
    new_bo = give_token(set_up_staff().bo, bo)
    remove(ana)
    expect statuses([new_bo]) == [401]
  })
}

// ## While requests are under way
// The draft is busy, so an edit holds its account until that's over.

fn retire_star(client: TestClient) -> Int {
  client.put("/editions/2027/players/1/retirement", "").status()
}

fn after_wait<R>(time: Duration, request: fn() -> R) -> R {
  scenarios.wait(time)
  request()
}

test "a write that's waiting its turn isn't saved after its token's source has been removed" {
  with_server(() => {
    _ = set_up_league()
    staff = set_up_staff()
    (_, status, when_removed) = tasks.all(
      () => keep_draft_busy(2027, 1s),
      () => after_wait(200ms, () => retire_star(staff.cy)),
      () => after_wait(400ms, () => {
        remove(ana)
        contents_of(2027)
      }),
    )

    expect status == 200 and contents_of(2027) == when_removed
    expect retire_star(staff.cy) == 401
  })
}

// Di's edit holds up the request for her token, and Cy's holds up the removal.
test "a token that's handed out during a removal is refused, or ends with the rest" {
  with_server(() => {
    _ = set_up_league()
    staff = set_up_staff()
    (editor, is_removal_first) = each((staff.di, false), (staff.cy, true))
    (_, _, reply, _) = tasks.all(
      () => keep_draft_busy(2027, 1s),
      () => after_wait(200ms, () => retire_star(editor)),
      () => after_wait(500ms, () => staff.bo.post("/accounts/{di}/token", "")),
      () => after_wait(if is_removal_first { 400ms } else { 600ms }, () => remove(ana)),
    )

    expect reply.status() == if is_removal_first { 401 } else { 201 }
    expect statuses([staff.bo, staff.di]) == [401, if is_removal_first { 200 } else { 401 }]
    expect listed<Int>("/accounts", "id") == [1, bo, cy, di]
    expect listed<Bool>("/accounts", "has_token") == [true, false, false, is_removal_first]
  })
}

// ## Any order of requests
// Four leads send them, beside a model that keeps every token that there has been.

// A lead who's removed is followed by a new account in the same seat.
type Seat = Int where 0 <= it <= 3
type Ask = give_token | pass_on | remove

// The sender counts back through the tokens that work, and the earliest is the admin's. With
// `pass_on` it's the latest, or chains would seldom be long.
data Step { ask: Ask, sender: Seat, seat: Seat }

// `given_with` is the position of the token that asked for this one.
data Token { client: TestClient, account: Int, given_with: Int?, works: Bool = true }

fn came_from(tokens: [Token], at: Int, account: Int) -> Bool {
  tokens[at].account == account
    or (tokens[at].given_with is some(earlier) and came_from(tokens, earlier, account))
}

fn add_lead() -> Int {
  lead().post("/accounts", `{"name":"Ana","role":"lead"}`).int_at("id")
}

fn play(steps: [Step]) {
  var seated = List.filled_by(4, _ => add_lead())
  var tokens: List<Token> = [Token { client: lead(), account: 1, given_with: none }]
  for step in steps {
    working = List.filled_by(tokens.size, at => at).filter(at => tokens[at].works).reversed()
    sender = working[if step.ask == :pass_on { 0 } else { step.sender % working.size }]
    account = seated[step.seat]
    if step.ask == :remove {
      expect tokens[sender].client.delete("/accounts/{account}").status() == 204
      for at in 0..tokens.size {
        if came_from(tokens, at, account) { tokens[at].works = false }
      }

      seated[step.seat] = add_lead()
    } else {
      client = give_token(tokens[sender].client, account)
      for edit token in tokens {
        if token.account == account { token.works = false }
      }

      tokens.push(Token { client, account, given_with: sender })
    }

    expect statuses(tokens.map(token => token.client))
      == tokens.map(token => if token.works { 200 } else { 401 })
    accounts = ([1] + seated).sorted()
    expect listed<Int>("/accounts", "id") == accounts
    expect listed<Bool>("/accounts", "has_token")
      == accounts.map(id => tokens.any(it => it.account == id and it.works))
  }
}

test "a token works until it's replaced, or an account that it came from is removed" (
  steps: [Step; 20],
) {
  set_time_limit(5m)
  with_server(() => play(steps))
}
