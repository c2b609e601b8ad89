#!/usr/bin/env python3
"""Plays a season on two copies of the built server, with editors working at the same time.

It takes PROGRAM, PORT and an empty database's DATABASE_URL from the environment, and CLUBS for the
league's size. One more club is as large as the quotas allow. It saves and undoes windows of up to
10,000 moves. After the season, it restarts drafts and removes accounts through one copy while
they're in use through the other.
"""
import http.client, json, os, random, subprocess, tempfile, threading, time, uuid
from concurrent.futures import ThreadPoolExecutor
from contextlib import closing

TOKEN = "a token that only this script uses"
PORTS = [int(os.environ["PORT"]), int(os.environ["PORT"]) + 1]
CLUBS = int(os.environ.get("CLUBS", "12"))
SHAPE = ["goalkeeper", "right_back", "center_back", "center_back", "left_back", "right_wing",
         "central_midfield", "central_midfield", "left_wing", "striker", "striker"]
PLAN = {"slots": [{"position": position} for position in SHAPE]}
rng = random.Random(2027)
local = threading.local()
slowest = {}


def send(connection, method, path, body, token, key):
    headers = {"Authorization": f"Bearer {token}", "Content-Type": "application/json",
               "Idempotency-Key": key or str(uuid.uuid4())}
    connection.request(method, path, None if body is None else json.dumps(body), headers)
    reply = connection.getresponse()
    text = reply.read()
    return reply.status, json.loads(text) if text else None


def through(copy, method, path, body=None, token=TOKEN, key=None):
    with closing(http.client.HTTPConnection("127.0.0.1", PORTS[copy], timeout=120)) as connection:
        return send(connection, method, path, body, token, key)


def call(method, path, body=None, expect=(200, 201, 204), key=None):
    if not hasattr(local, "connection"):
        local.connection = http.client.HTTPConnection("127.0.0.1", random.choice(PORTS), timeout=120)
    began = time.monotonic()
    status, reply = send(local.connection, method, path, body, TOKEN, key)
    assert status in expect, (method, path, status, reply)
    route = method + " " + "/".join(part for part in path.split("?")[0].split("/") if not part[:1].isdigit())
    slowest[route] = max(slowest.get(route, 0), time.monotonic() - began)
    return reply


def in_parallel(work, items):
    with ThreadPoolExecutor(6) as pool:
        results = list(pool.map(work, items))
    local.__dict__.clear()  # The server may have closed this thread's idle connection.
    return results


def pages(path):
    page = call("GET", path)
    items = page["items"]
    while page.get("next"):
        page = call("GET", f"{path}?after={page['next']}")
        items += page["items"]
    return items


def add_team(kind, squad, formations):
    team = call("POST", "/editions/2027/teams", {"name": "T" * 100, "kind": kind})["id"]
    for player in squad:
        route = "club" if kind == "club" else "national-side"
        call("PUT", f"/editions/2027/players/{player}/{route}", {"team_id": team})
    for number in range(formations):
        call("PUT", f"/editions/2027/teams/{team}/formations/{number:0100}", PLAN)
    return team


def add_player(number):
    positions = [SHAPE[number % 11], rng.choice(SHAPE[1:])]
    details = {"name": f"{number:0100}", "positions": positions, "rating": rng.randint(45, 95)}
    return call("POST", "/editions/2027/players", details)["id"]


def checked_sheets(year, teams):
    sheets = in_parallel(lambda team: call("GET", f"/editions/{year}/teams/{team}"), teams)
    for sheet in sheets:
        squad = {member["id"]: member for member in sheet["squad"]}
        for formation in sheet["formations"].values():
            starters = {slot["player_id"] for slot in formation["slots"]}
            assert len(formation["slots"]) == len(starters) == 11
            assert all(slot["position"] in squad[slot["player_id"]]["positions"] for slot in formation["slots"])
            assert set(formation["duties"].values()) <= starters
    return dict(zip(teams, sheets))


def largest_window(year, sides):
    """Shuffles the players among the clubs, so that no squad grows, and retires or calls up some."""
    players = [each for each in pages(f"/editions/{year}/players") if not each["is_placeholder"]]
    clubs = [each["club_id"] for each in players]
    moves = []
    for player, club in zip(rng.sample(players, len(players)), clubs):
        if rng.random() < 0.1:
            moves.append({"player_id": player["id"], "action": "retire"})
            continue
        moves.append({"player_id": player["id"], "action": "transfer", "team_id": club})
        if rng.random() < 0.1:
            moves.append({"player_id": player["id"], "action": "call_up", "team_id": rng.choice(sides)})
    giant = max(set(clubs), key=clubs.count)
    return {"name": "W" * 100, "moves": sorted(moves, key=lambda move: move.get("team_id") == giant)[:10_000]}


def save_and_undo(year, teams, window, key):
    path = f"/editions/{year}/windows"
    before = checked_sheets(year, teams)
    preview = call("POST", f"{path}/preview", {**window, "moves": window["moves"][::-1]})
    saved = call("POST", path, window, key=key)
    assert saved["teams"] == preview["teams"]
    after = checked_sheets(year, teams)
    assert [each["id"] for each in saved["teams"]] == [team for team in sorted(teams) if after[team] != before[team]]

    size = len(json.dumps(saved, separators=(",", ":")))
    print(f"{len(window['moves'])} moves changed {len(saved['teams'])} teams, in a reply of {size} bytes")
    retry = call("POST", path, window, expect=[409 if size > 1 << 20 else 201], key=key)
    assert retry == saved or retry["code"] == "already_done"
    assert pages(path) == [{"id": saved["id"], "name": window["name"], "move_count": len(window["moves"])}]

    assert len(call("DELETE", f"{path}/{saved['id']}")["teams"]) == len(saved["teams"])
    assert checked_sheets(year, teams) == before
    return size


def windows(teams, clubs, sides):
    # The reply is too large to keep, and its key is still freed by the discard.
    window = largest_window(2027, sides)
    for _ in range(2):
        call("POST", "/editions", {"year": 2028})
        for club in clubs[:4]:
            in_parallel(lambda number: call("PUT", f"/editions/2028/teams/{club}/formations/{number:0100}", PLAN), range(50))
        assert save_and_undo(2028, teams, window, "w1") > 1 << 20
        call("DELETE", "/editions/2028")

    call("POST", "/editions", {"year": 2028})
    longest = {"name": "W", "moves": [{"player_id": 2**63 - 1, "action": "transfer", "team_id": 2**63 - 1}] * 10_000}
    assert len(call("POST", "/editions/2028/windows", longest, expect=[422])["problems"]) == 10_000
    call("DELETE", "/editions/2028")


def set_every_duty(year, sheet):
    """Gives all four duties to a starter who has none, in a team whose formations are all alike."""
    first = next(iter(sheet["formations"].values()))
    player = next(slot["player_id"] for slot in first["slots"] if slot["player_id"] not in first["duties"].values())
    duties = dict.fromkeys(first["duties"], player)
    path = f"/editions/{year}/teams/{sheet['id']}"
    reply = call("PATCH", f"{path}/duties", duties, key="d1")
    assert [len(each["duties"]) for each in reply["teams"][0]["formations"]] == [4] * len(sheet["formations"])
    assert call("PATCH", f"{path}/duties", duties, key="d1") == reply
    assert call("GET", path) == {**sheet, "formations": dict.fromkeys(sheet["formations"], {**first, "duties": duties})}


def season():
    call("POST", "/editions", {"year": 2027})
    players = in_parallel(add_player, range(200 + CLUBS * 28))
    giants, others = players[:200], players[200:]
    giant = add_team("club", giants, 50)
    clubs = in_parallel(lambda at: add_team("club", others[at * 28:][:28], 5), range(CLUBS))
    sides = in_parallel(lambda at: add_team("national", others[at * 168:][:168:7], 5), range(CLUBS // 6))
    teams = [giant] + clubs + sides

    full = call("PUT", f"/editions/2027/players/{others[0]}/club", {"team_id": giant}, expect=[409])
    assert full["code"] == "squad_full"
    full = call("PUT", f"/editions/2027/teams/{giant}/formations/0", PLAN, expect=[409])
    assert full["code"] == "too_many_formations"

    save_and_undo(2027, teams, largest_window(2027, sides), "w0")
    call("POST", "/editions/2027/release?allow_unfinished=true")
    windows(teams, clubs, sides)
    released = checked_sheets(2027, teams)
    call("POST", "/editions", {"year": 2028})
    assert pages("/editions/2028/changes/teams") == pages("/editions/2028/changes/players") == []
    assert checked_sheets(2028, teams) == released
    set_every_duty(2028, released[giant])

    moves = [(rng.choice(others), rng.choice(clubs)) for _ in range(CLUBS * 6)]
    in_parallel(lambda move: call("PUT", f"/editions/2028/players/{move[0]}/club", {"team_id": move[1]}), moves)
    assert checked_sheets(2028, sides) == {side: released[side] for side in sides}

    starters = [slot["player_id"] for slot in next(iter(released[giant]["formations"].values()))["slots"]]
    retiring = starters[:3] + [player for player in others if rng.random() < 0.3]
    in_parallel(lambda player: call("PUT", f"/editions/2028/players/{player}/retirement"), retiring)

    now = checked_sheets(2028, teams)
    unfinished = [team for team in sorted(teams) if any(each["is_placeholder"] for each in now[team]["squad"])]
    assert unfinished and [each["id"] for each in pages("/editions/2028/placeholders")] == unfinished
    changed = [team for team in sorted(teams) if now[team] != released[team]]
    assert [each["id"] for each in pages("/editions/2028/changes/teams")] == changed
    before = {each["id"]: each for each in pages("/editions/2027/players")}
    changed = [each for each in pages("/editions/2028/players")
               if not each["is_placeholder"] and each != before[each["id"]]]
    assert [each["after"] for each in pages("/editions/2028/changes/players")] == changed
    assert len(pages("/editions/2027/changes/teams")) == len(teams)

    call("DELETE", f"/editions/2028/teams/{giant}")
    call("DELETE", "/editions/2028")
    assert checked_sheets(2027, teams) == released


def add_account(role, giver=TOKEN):
    account = call("POST", "/accounts", {"name": "A" * 100, "role": role})["id"]
    return account, through(0, "POST", f"/accounts/{account}/token", token=giver)[1]["token"]


def sign(copy, name, token, key=None):
    details = {"name": name, "positions": ["striker"], "rating": 84}
    return through(copy, "POST", "/editions/2028/players", details, token, key)[0]


def signings():
    return [each["name"] for each in call("GET", "/editions/2028/players?name=Signing")["items"]]


def restart_draft():
    assert through(1, "DELETE", "/editions/2028")[0] == 204
    assert through(1, "POST", "/editions", {"year": 2028}, key="s1")[0] == 201


def restarts():
    _, editor = add_account("editor")
    assert through(0, "POST", "/editions", {"year": 2028}, key="s1")[0] == 201
    assert sign(0, "Signing Ivo", editor, "p1") == 201
    ivo = call("GET", "/editions/2028/players?name=Signing")["items"][0]["id"]
    restart_draft()
    assert sign(0, "Signing Teo", editor, "p1") == 201
    assert signings() == ["Signing Teo"]
    assert through(1, "PUT", f"/editions/2028/players/{ivo}/retirement")[0] == 404


def removals():
    account, editor = add_account("editor")

    def remove_or_keep_signing(at):
        if at == 0:
            time.sleep(0.1)
            assert through(1, "DELETE", f"/accounts/{account}")[0] == 204
            return signings()
        statuses = [sign(0, "Signing Max", editor) for _ in range(50)]
        assert statuses == sorted(statuses) and set(statuses) <= {201, 401}, statuses

    assert in_parallel(remove_or_keep_signing, range(6))[0] == signings()

    ids, tokens = zip(add_account("lead"), add_account("lead"))
    statuses = in_parallel(lambda at: through(at, "DELETE", f"/accounts/{ids[1 - at]}", token=tokens[at])[0], [0, 1])
    assert sorted(statuses) == [204, 401], statuses
    assert [each["id"] for each in pages("/accounts") if each["role"] == "lead"] == [1, ids[statuses.index(204)]]


def signs_in(token):
    return through(0, "GET", "/editions", token=token)[0] == 200


def removal_of_a_source(head_start):
    """Removes Ana while Cy adds players and Bo asks for Di's token. Theirs came from Ana."""
    ana, as_ana = add_account("lead")
    _, as_bo = add_account("lead", as_ana)
    _, as_cy = add_account("editor", as_bo)
    di, as_di = add_account("editor")

    def remove():
        time.sleep(0.02)
        assert through(1, "DELETE", f"/accounts/{ana}")[0] == 204
        return signings()

    def hand_out():
        time.sleep(0.02 - head_start)
        return through(0, "POST", f"/accounts/{di}/token", token=as_bo)

    def keep_signing():
        statuses = [sign(0, "Signing Max", as_cy) for _ in range(10)]
        assert statuses == sorted(statuses) and set(statuses) <= {201, 401}, statuses

    when_removed, (status, reply), *_ = in_parallel(lambda work: work(), [remove, hand_out] + [keep_signing] * 2)
    assert signings() == when_removed and not signs_in(as_bo) and not signs_in(as_cy)
    assert status in (201, 401) and signs_in(as_di) == (status == 401)
    assert status == 401 or not signs_in(reply["token"])


def removal_of_a_long_chain():
    chain = [add_account("lead")]
    for _ in range(CLUBS * 3):
        chain.append(add_account("lead", chain[-1][1]))
    call("DELETE", f"/accounts/{chain[1][0]}")
    assert [each["id"] for each in pages("/accounts") if each["has_token"]][-1] == chain[0][0]


def wait_until_up(port):
    for _ in range(600):
        try:
            connection = http.client.HTTPConnection("127.0.0.1", port, timeout=5)
            connection.request("GET", "/healthz")
            if connection.getresponse().status == 200:
                return
        except OSError:
            pass
        time.sleep(0.1)
    raise SystemExit("the server didn't start")


with tempfile.TemporaryFile("w+") as log:
    servers = [subprocess.Popen([os.environ["PROGRAM"]], stderr=log,
                                env={**os.environ, "PORT": str(port), "ADMIN_TOKEN": TOKEN}) for port in PORTS]
    try:
        for port in PORTS:
            wait_until_up(port)
        season()
        restarts()
        removals()
        for step in range(-5, 6):
            restart_draft()
            removal_of_a_source(step / 2000)
        removal_of_a_long_chain()
    except BaseException:
        log.seek(0)
        print(*log.readlines()[-20:], sep="")
        raise
    finally:
        for route, seconds in sorted(slowest.items()):
            print(f"{seconds:7.3f} s at worst  {route}")
        for server in servers:
            server.terminate()
            server.wait()
