// Who gets a token, what ends it, and where it may be seen.
import keys
import tasks
import server/scenarios { Reply, TestClient, anonymous }
import server/test_db
import ./helpers {
  add_account, add_editor, contents_of, discard_edition, is_refused, keep_draft_busy, keyed, lead,
  listed, path_for, remove_account, served_writes, set_up_league, start_edition, with_server,
  with_token,
}

with scenarios, Keys, keys.KeyChecks = helpers.fake_keys()

const ana = 2
const bo = 3
const cy = 4
const di = 5

fn add_lead() -> Int {
  lead().post("/accounts", `{"name":"Ana","role":"lead"}`).int_at("id")
}

fn give_token(giver: TestClient, id: Int) -> TestClient {
  with_token("account {id}", giver.post("/accounts/{id}/token", "").text_at("token"))
}

data Staff { ana: TestClient, bo: TestClient, cy: TestClient, di: TestClient }

// Ana's token and Di's come from the admin, Bo's from Ana, and Cy's from Bo.
fn set_up_staff() -> Staff {
  for body in [
    `{"name":"Ana","role":"lead"}`,
    `{"name":"Bo","role":"lead"}`,
    `{"name":"Cy","role":"editor"}`,
    `{"name":"Di","role":"editor"}`,
  ] {
    expect lead().post("/accounts", body).status() == 201
  }

  as_ana = give_token(lead(), ana)
  as_bo = give_token(as_ana, bo)
  Staff { ana: as_ana, bo: as_bo, cy: give_token(as_bo, cy), di: give_token(lead(), di) }
}

fn statuses(clients: [TestClient]) -> List<Int> {
  clients.map(client => client.get("/editions").status())
}

// ## Handing one out

test "only a lead hands out tokens, and a new token ends the last one" {
  with_server(() => {
    ann = add_editor("ann")
    expect anonymous().post("/accounts/2/token", "").status() == 401
    expect ann.post("/accounts/2/token", "").status() == 403
    expect lead().post("/accounts/2/token", "").status() == 201
    expect ann.post("/accounts/2/token", "").status() == 401
  })
}

test "the admin's account is refused a new token, which couldn't end ADMIN_TOKEN" {
  with_server(() => {
    refusal = add_account("bo", :lead).post("/accounts/1/token", "")
    expect is_refused(refusal, 409, "admin_token")
    expect lead().get("/editions").status() == 200
  })
}

// ## Removals

test "a removal ends the tokens that the account handed out, and those handed out with them" {
  with_server(() => {
    staff = set_up_staff()
    remove_account(ana)
    expect statuses([staff.ana, staff.bo, staff.cy, staff.di]) == [401, 401, 401, 200]
    expect listed<Int>("/accounts", "id") == [1, bo, cy, di]
    expect listed<Bool>("/accounts", "has_token") == [true, false, false, true]
    expect statuses([give_token(lead(), bo)]) == [200]
  })
}

test "a removal leaves the token of whoever gave that account its own" {
  with_server(() => {
    staff = set_up_staff()
    remove_account(bo)
    expect statuses([staff.ana, staff.cy, staff.di]) == [200, 401, 200]
  })
}

test "replacing a token ends just that one, and doesn't save those that came from it" {
  with_server(() => {
    staff = set_up_staff()
    _ = give_token(lead(), ana)
    expect statuses([staff.ana, staff.bo, staff.cy]) == [401, 200, 200]
    new_bo = give_token(lead(), bo)
    remove_account(ana)
    expect statuses([new_bo, staff.cy]) == [200, 401]
  })
}

test "a lead can't outlast a removal by replacing their own token" {
  with_server(() => {
    new_bo = give_token(set_up_staff().bo, bo)
    remove_account(ana)
    expect statuses([new_bo]) == [401]
  })
}

test "a lead who removes their token's source loses that token" {
  with_server(() => {
    expect [add_lead(), add_lead()] == [ana, bo]
    as_bo = give_token(give_token(lead(), ana), bo)
    expect as_bo.delete("/accounts/{ana}").status() == 204 and statuses([as_bo]) == [401]
    expect listed<Int>("/accounts", "id") == [1, bo]
    expect listed<Bool>("/accounts", "has_token") == [true, false]
  })
}

// ## While requests are under way

fn after_wait<R>(time: Duration, request: fn() -> R) -> R {
  scenarios.wait(time)
  request()
}

type Ending = replaced | removed

fn end_token(id: Int, ending: Ending) {
  match ending {
    :replaced => expect lead().post("/accounts/{id}/token", "").status() == 201
    :removed => remove_account(id)
  }
}

// The account's token ends while the request's body is still on its way.
fn end_token_during(id: Int, ending: Ending, request: fn() -> Reply) -> Reply {
  (reply, _) = tasks.all(request, () => after_wait(100ms, () => end_token(id, ending)))
  reply
}

test "a lead whose token is replaced can't get another with a request that's under way" {
  with_server(() => {
    as_bo = add_account("bo", :lead).with_slow_body(500ms)
    expect end_token_during(2, :replaced, () => as_bo.post("/accounts/2/token", `{}`)).status()
      == 401
  })
}

// This asks the server for its routes, so it covers any that are added later.
test "no route lets a token write once it has been replaced, or its account removed" {
  with_server(() => {
    _ = set_up_league()
    _ = add_editor("ann")
    ending = each(Ending.all)
    before = contents_of(2027)
    let_in = served_writes().filter(((method, pattern)) => {
      id = lead().post("/accounts", `{"name":"bo","role":"lead"}`).int_at("id")
      token = lead().post("/accounts/{id}/token", "").text_at("token")
      as_bo = with_token("bo", token).with_slow_body(500ms)
      end_token_during(id, ending, () => as_bo.call(method, path_for(pattern), `{}`)).status()
        != 401
    })

    expect let_in == [] and contents_of(2027) == before
  })
}

test "of two leads who replace each other's tokens at once, one is too late" {
  with_server(() => {
    leads = [add_account("bo", :lead), add_account("cy", :lead)]
    statuses = tasks.map_index(2, i => leads[i].post("/accounts/{3 - i}/token", "").status())
    expect statuses.sorted() == [201, 401]
  })
}

// ## While the draft is busy
// An edit then holds its account until that's over.

fn retire_star(client: TestClient) -> Int {
  client.put("/editions/2027/players/1/retirement", "").status()
}

fn all_editions() -> (Text, List<Text>) { (lead().get("/editions").body, contents_of(2027)) }

test "a write that's waiting its turn isn't saved after its token has ended" {
  with_server(() => {
    _ = set_up_league()
    as_bo = add_account("bo", :lead)
    ending = each(Ending.all)
    (method, path) =
      each(("PUT", "/players/1/retirement"), ("POST", "/release?allow_unfinished=true"))
    (_, status, when_ended) = tasks.all(
      () => keep_draft_busy(2027, 1s),
      () => after_wait(200ms, () => as_bo.call(method, "/editions/2027{path}", "").status()),
      () => after_wait(400ms, () => {
        end_token(2, ending)
        all_editions()
      }),
    )

    expect all_editions() == when_ended
    expect status == 200  // It came first, so the end of its token waited for it.
  })
}

test "a write that's waiting its turn isn't saved after its token's source has been removed" {
  with_server(() => {
    _ = set_up_league()
    staff = set_up_staff()
    (_, status, when_removed) = tasks.all(
      () => keep_draft_busy(2027, 1s),
      () => after_wait(200ms, () => retire_star(staff.cy)),
      () => after_wait(400ms, () => {
        remove_account(ana)
        contents_of(2027)
      }),
    )

    expect status == 200 and contents_of(2027) == when_removed
    expect retire_star(staff.cy) == 401
  })
}

// Di's edit holds up the request for her token, and Cy's holds up the removal.
test "a token that's handed out during a removal is refused, or ends with the rest" {
  with_server(() => {
    _ = set_up_league()
    staff = set_up_staff()
    (editor, is_removal_first) = each((staff.di, false), (staff.cy, true))
    (_, _, reply, _) = tasks.all(
      () => keep_draft_busy(2027, 1s),
      () => after_wait(200ms, () => retire_star(editor)),
      () => after_wait(500ms, () => staff.bo.post("/accounts/{di}/token", "")),
      () => after_wait(if is_removal_first { 400ms } else { 600ms }, () => remove_account(ana)),
    )

    expect reply.status() == if is_removal_first { 401 } else { 201 }
    expect statuses([staff.bo, staff.di]) == [401, if is_removal_first { 200 } else { 401 }]
    expect listed<Int>("/accounts", "id") == [1, bo, cy, di]
    expect listed<Bool>("/accounts", "has_token") == [true, false, false, is_removal_first]
  })
}

// ## Retries

fn add_ana(key: Str) {
  expect keyed(key).post("/accounts", `{"name":"Ana","role":"editor"}`).int_at("id") == ana
}

fn ask_for_token(key: Str) -> Reply { keyed(key).post("/accounts/{ana}/token", "") }

fn signs_in(token: Str) -> Bool { with_token("ana", token).get("/editions").status() == 200 }

test "a retried request for a token changes nothing" {
  with_server(() => {
    add_ana("a1")
    first = ask_for_token("t1").text_at("token")
    expect is_refused(ask_for_token("t1"), 409, "already_done") and signs_in(first)

    second = ask_for_token("t2").text_at("token")
    expect not signs_in(first) and start_edition(2027).status() == 201
    discard_edition(2027)
    expect is_refused(ask_for_token("t1"), 409, "already_done")
    expect is_refused(ask_for_token("a1"), 409, "key_reused")
    expect signs_in(second)
  })
}

test "of twin requests for a token, one gets it, and their key lasts for a day" {
  with_server(() => {
    add_ana("a1")
    replies = tasks.map_index(4, _ => ask_for_token("t1")).sorted_by(reply => reply.status())
    expect replies.map(reply => reply.status()) == [201, 409, 409, 409]
    scenarios.wait(23h)
    expect ask_for_token("t1").status() == 409 and signs_in(replies[0].text_at("token"))
    scenarios.wait(2h)
    expect ask_for_token("t1").status() == 201
  })
}

// ## Secrecy

// It looks after each of two tokens, so the first is looked for before and after it's replaced.
test "a token is in no later reply, no row and no line of the log" {
  with_server(() => {
    since = scenarios.checkpoint()
    add_ana("a1")
    var secrets: List<Text> = [helpers.admin_token], replies = List<Reply>()
    for key in ["t1", "t2"] {
      token = ask_for_token(key).text_at("token")
      (holder, stranger) = (with_token("ana", token), with_token("stranger", "{token}x"))
      later = [
        holder.get("/editions"),
        holder.post("/accounts/1/token", ""),
        stranger.get("/editions"),
        lead().get("/accounts"),
        ask_for_token(key),
        ask_for_token("t1"),
        ask_for_token("a1"),
      ]

      expect later.map(reply => reply.status()) == [200, 403, 401, 200, 409, 409, 409]
      secrets.push(token)
      replies.extend(later)
      for secret in secrets {
        expect not replies.any(reply => reply.contains(secret)) and not since.was_logged(secret)
        expect not test_db.read_rows().any(row => row.value.contains(secret))
      }
    }
  })
}

// ## Any order of requests
// Four leads send them, beside a model that keeps every token that there has been.

// A lead who's removed is followed by a new account in the same seat.
type Seat = Int where 0 <= it <= 3
type Ask = give_token | pass_on | remove

// The sender counts back through the tokens that work, and the earliest is the admin's. With
// `pass_on` it's the latest, or chains would seldom be long.
data Step { ask: Ask, sender: Seat, seat: Seat }

// `given_with` is the position of the token that asked for this one.
data Token { client: TestClient, account: Int, given_with: Int?, works: Bool = true }

fn came_from(tokens: [Token], at: Int, account: Int) -> Bool {
  tokens[at].account == account
    or (tokens[at].given_with is some(earlier) and came_from(tokens, earlier, account))
}

fn play(steps: [Step]) {
  var seated = List.filled_by(4, _ => add_lead())
  var tokens: List<Token> = [Token { client: lead(), account: 1, given_with: none }]
  for step in steps {
    working = List.filled_by(tokens.size, at => at).filter(at => tokens[at].works).reversed()
    sender = working[if step.ask == :pass_on { 0 } else { step.sender % working.size }]
    account = seated[step.seat]
    if step.ask == :remove {
      expect tokens[sender].client.delete("/accounts/{account}").status() == 204
      for at in 0..tokens.size {
        if came_from(tokens, at, account) { tokens[at].works = false }
      }

      seated[step.seat] = add_lead()
    } else {
      client = give_token(tokens[sender].client, account)
      for edit token in tokens {
        if token.account == account { token.works = false }
      }

      tokens.push(Token { client, account, given_with: sender })
    }

    expect statuses(tokens.map(token => token.client))
      == tokens.map(token => if token.works { 200 } else { 401 })
    accounts = ([1] + seated).sorted()
    expect listed<Int>("/accounts", "id") == accounts
    expect listed<Bool>("/accounts", "has_token")
      == accounts.map(id => tokens.any(it => it.account == id and it.works))
  }
}

test "a token works until it's replaced, or an account that it came from is removed" (
  steps: [Step; 20],
) {
  set_time_limit(5m)
  with_server(() => play(steps))
}
