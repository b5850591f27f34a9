#!/usr/bin/env python3
"""Runs the built server on what's too large or too slow for the tests in src/scenes/.

- On a large, lifelike dictionary: the reports against a plain model, a write in the middle of a
  report, a crowd of reports, and a merge while people write.
- The largest definition that a request can have.
- The suggestions on made-up shapes: their floor, and their time on ladders.

Each check in `main` stores the dictionary that it needs, so they can run in any order. To try a
lifelike one of another size, pass the number of senses and the most words in a definition.
"""
import json
import os
import random
import shutil
import subprocess
import sys
import time
import urllib.error
import urllib.request
from concurrent.futures import ThreadPoolExecutor
from contextlib import contextmanager

SENSES, MOST_WORDS = map(int, sys.argv[1:] or [20_000, 12])
CROWD = 20  # The server has 16 connections to the database.
REPORTS = [
    "/understanding",
    "/senses/{known}/understanding",
    "/reading-list",
    "/senses/{known}/reading-list",
    "/circles",
    "/picture-suggestions?limit=1",
]
TOKEN = "the admin's token for this script"
PSQL = ["psql", "-qXAt", "-v", "ON_ERROR_STOP=1", os.environ["DATABASE_URL"]]


# ## The server


def call(method, path, body=None):
    request = urllib.request.Request(
        os.environ["URL"] + path,
        json.dumps(body).encode() if body else None,
        {"authorization": f"Bearer {TOKEN}", "content-type": "application/json"},
        method=method,
    )
    with urllib.request.urlopen(request, timeout=120) as reply:
        return reply.read()


def report(path):
    started = time.monotonic()
    reply = call("GET", path)
    print(f"{time.monotonic() - started:6.2f} s  {path}")
    return json.loads(reply)


def wait_until_up(server):
    for _ in range(600):
        assert server.poll() is None, "the server stopped"
        try:
            return call("GET", "/healthz")
        except OSError:
            time.sleep(0.1)
    raise TimeoutError("the server didn't start")


def draw_suggestions(suggested, query=""):
    """Draws each picture, and checks that this leaves as many stuck and too deep as was promised."""
    for picture in suggested["pictures"]:
        call("PUT", f"/senses/{picture['sense']['id']}/picture", {"picture": "page 4"})
    overview = report(f"/understanding?{query}")
    assert (overview["stuck"], overview["too_deep"]) == (suggested["stuck_after"], suggested["too_deep_after"])


# ## The database


def store(definitions, known):
    """Replaces the dictionary. It fills the tables directly, since a request for each row would take minutes."""
    lines = ["truncate sense, word restart identity;"]
    lines.append("copy sense (spelling, spelling_key, hint, hint_key, is_known, from_year) from stdin csv;")
    for sense in definitions:
        lines.append(f"w{sense // 3},w{sense // 3},{sense},{sense},{sense in known},{known.get(sense, '')}")
    lines += ["\\.", "copy word (entry_id, position, text, sense_id) from stdin csv;"]
    for sense, words in definitions.items():
        lines += [f"{sense},{at},w,{word or ''}" for at, word in enumerate(words)]
    lines += ["\\.", "analyze sense, word;"]
    subprocess.run(PSQL, input="\n".join(lines), text=True, check=True)


def saved_words():
    """Each word's id, with its entry, place, text and link."""
    query = "select id, entry_id, position, text, sense_id from word"
    lines = subprocess.run(PSQL, input=query, text=True, check=True, capture_output=True).stdout.splitlines()
    return {id: tuple(rest) for id, *rest in (line.split("|") for line in lines)}


@contextmanager
def holding(table):
    """Locks a table until the block ends, and then commits. Gives a function that runs SQL in that
    transaction, and returns the one line that it selects."""
    with subprocess.Popen(PSQL, stdin=subprocess.PIPE, stdout=subprocess.PIPE, text=True) as psql:

        def ask(sql):
            print(sql, file=psql.stdin, flush=True)
            return psql.stdout.readline().strip()

        assert ask(f"begin; lock table {table}; select true;") == "t"
        yield ask
        assert ask("commit; select true;") == "t"


def count_waiting(ask, table):
    return int(ask(f"""
        select count(*) from pg_locks where relation = '{table}'::regclass and not granted
        and database = (select oid from pg_database where datname = current_database());"""))


# ## A lifelike dictionary


def make_up_dictionary():
    """As in a real one, a few common words do most of the defining, and children know most of those.
    Returns the definitions, and the year from which each known sense is known."""
    rng = random.Random(1)
    definitions = {
        sense: [
            None if rng.random() < 0.001 else int(SENSES ** rng.random())
            for _ in range(0 if rng.random() < 0.02 else rng.randint(1, MOST_WORDS))
        ]
        for sense in range(1, SENSES + 1)
    }
    known = {sense for sense in definitions if rng.random() < (0.8 if sense < 500 else 0.1)}
    return definitions, {sense: rng.choice([1, 1, 1, rng.randint(1, 8)]) for sense in sorted(known)}


def model_steps(definitions, given, max_steps=SENSES):
    steps, step = dict.fromkeys(given, 0), 0
    while True:
        step += 1
        learned = [
            sense
            for sense, words in definitions.items()
            if sense not in steps and words and all(word in steps for word in words)
        ]
        if not learned or step > max_steps:
            return steps
        steps.update(dict.fromkeys(learned, step))


def check_order(senses, definitions, known):
    read = set()
    for sense in senses:
        assert sense["id"] not in read
        assert sense["id"] in known or read.issuperset(definitions[sense["id"]])
        read.add(sense["id"])
    return read


def check_reports(definitions, known):
    store(definitions, known)
    steps = model_steps(definitions, known)
    shown = {sense["id"]: sense["steps"] for sense in report("/understanding")["senses"]}
    assert shown == {sense: steps.get(sense) for sense in definitions}

    assert check_order(report("/reading-list")["senses"], definitions, known) == set(steps)
    hardest = max(steps, key=steps.get)
    senses = report(f"/senses/{hardest}/reading-list")["senses"]
    assert hardest in check_order(senses, definitions, known)

    circles = report("/circles")["circles"]
    assert circles
    for circle in circles + report("/circles?include_broken=true")["circles"]:
        example = [sense["id"] for sense in circle["example"]]
        assert all(b in definitions[a] for a, b in zip(example, example[1:] + example[:1]))
    assert circles[0] in report(f"/senses/{circles[0]['senses'][0]['id']}/understanding")["circles"]

    suggested = report("/picture-suggestions?limit=50")
    assert suggested["pictures"] and suggested["stuck_now"] == SENSES - len(steps)
    drawn = {picture["sense"]["id"] for picture in suggested["pictures"]}
    assert suggested["stuck_after"] == SENSES - len(model_steps(definitions, known.keys() | drawn))
    draw_suggestions(suggested)
    print(f"{len(drawn)} pictures: {suggested['stuck_now']} stuck, then {suggested['stuck_after']}")


def check_class(definitions, known, year, max_steps):
    store(definitions, known)
    query = f"year={year}&max_steps={max_steps}"
    given = {sense for sense, from_year in known.items() if from_year <= year}
    steps = model_steps(definitions, given)
    in_reach = {sense for sense in steps if steps[sense] <= max_steps}
    overview = report(f"/understanding?{query}")
    assert [sense["steps"] for sense in overview["senses"]] == list(map(steps.get, definitions))
    assert overview["too_deep"] == len(steps) - len(in_reach) > 0
    assert check_order(report(f"/reading-list?{query}")["senses"], definitions, given) == in_reach
    goal = max(in_reach, key=steps.get)
    assert goal in check_order(report(f"/senses/{goal}/reading-list?{query}")["senses"], definitions, given)
    for circle in report(f"/circles?year={year}")["circles"]:
        assert given.isdisjoint(sense["id"] for sense in circle["senses"])

    chain = [max(steps, key=steps.get)]
    while steps[chain[-1]] > 0:
        chain.append(max(definitions[chain[-1]], key=steps.get))
    assert [sense["id"] for sense in report(f"/senses/{chain[0]}/understanding?{query}")["chain"]] == chain

    suggested = report(f"/picture-suggestions?limit=50&{query}")
    assert len(suggested["pictures"]) == 50
    for picture in suggested["pictures"]:
        given.add(picture["sense"]["id"])
        before, in_reach = in_reach, model_steps(definitions, given, max_steps).keys()
        assert picture["unlocks"] == len(in_reach - before - given)
    draw_suggestions(suggested, query)
    assert {sense["id"] for sense in report(f"/reading-list?{query}")["senses"]} == in_reach


def read_during_write(path, table, write):
    """Holds a report up when it gets to `table`, and commits `write` before letting it go on."""
    with ThreadPoolExecutor() as pool:
        with holding(table) as ask:
            reading = pool.submit(report, path)
            while not count_waiting(ask, table):
                assert not reading.done(), "the report didn't wait for the table"
                time.sleep(0.01)
            assert ask(f"{write}; select true;") == "t"
        return reading.result()


def check_one_moment():
    """Adds two senses, which swap parts in one commit. The old marks with the new words, or the other
    way round, would make both understandable, which they never are."""
    fire, smoke = (json.loads(call("POST", "/senses", {"spelling": word}))["id"] for word in ["paia", "smok"])
    call("PUT", f"/senses/{fire}/known")
    call("PUT", f"/senses/{fire}/definition", {"words": [{"text": "smok", "sense_id": smoke}]})
    swap = f"""
        update sense set is_known = not is_known, from_year = case when not is_known then 1 end
        where id in ({fire}, {smoke});
        update word set entry_id = sense_id, sense_id = entry_id where entry_id in ({fire}, {smoke})"""
    for table in ["word", "sense"]:
        senses = read_during_write("/understanding", table, swap)["senses"]
        steps = [sense["steps"] for sense in senses if sense["id"] in (fire, smoke)]
        assert steps in ([0, None], [None, 0]), steps


def check_crowd(path, known_sense):
    """One account asks for more reports than there are connections, and the database is slow to
    give them. That mustn't keep anyone from looking up a sense, and few may load at once."""
    with ThreadPoolExecutor(CROWD + 1) as pool:
        with holding("word") as ask:
            reports = [pool.submit(call, "GET", path.format(known=known_sense)) for _ in range(CROWD)]
            time.sleep(0.5)
            pool.submit(call, "GET", f"/senses/{known_sense}").result(timeout=10)
            assert count_waiting(ask, "word") <= 4
        assert len({reply.result() for reply in reports}) == 1


def check_reports_that_are_held_up(definitions, known):
    store(definitions, known)
    for path in REPORTS:
        check_crowd(path, min(known))
    check_one_moment()


def check_merge(definitions, known):
    """Merges the commonest sense into the next, while people rewrite and relink the words that use it."""
    store(definitions, known)
    spare, kept, other = 1, 2, 3
    users = [sense for sense, words in definitions.items() if spare in words and sense > other]
    random.Random(1).shuffle(users)
    call("PUT", f"/senses/{kept}/definition", {"words": [{"text": "w", "sense_id": spare}]})
    try:
        call("POST", f"/senses/{spare}/merge", {"into": kept})
        raise AssertionError("the merge threw away a definition that the kept sense used")
    except urllib.error.HTTPError as refusal:
        assert json.load(refusal).get("code") == "definition_uses_spare", refusal
    call("PUT", f"/senses/{kept}/definition", {"words": [{"text": "w", "sense_id": other}]})
    words = saved_words()
    word_ids = {}
    for id, (entry, *_) in words.items():
        word_ids.setdefault(int(entry), []).append(id)

    def rewrite(entry):
        new = [{"text": "new", "sense_id": sense} for sense in (spare, other)]
        saved = json.loads(call("PUT", f"/senses/{entry}/definition", {"words": new}))["words"]
        for id in word_ids[entry]:
            del words[id]
        for at, word in enumerate(saved):
            words[str(word["id"])] = (str(entry), str(at), "new", str(word["sense_id"]))

    def relink(entry):
        id = word_ids[entry][0]
        sense = other if words[id][3] == str(spare) else spare
        call("PUT", f"/words/{id}/link", {"sense_id": sense})
        words[id] = (*words[id][:3], str(sense))

    def merge():
        time.sleep(0.2)
        started = time.monotonic()
        call("POST", f"/senses/{spare}/merge", {"into": kept})
        print(f"{time.monotonic() - started:6.2f} s  a merge of a sense that {len(users)} definitions use")

    def keep_writing(write, entries):
        while not merging.done():
            try:
                write(entries.pop())
            except urllib.error.HTTPError as refusal:
                assert json.load(refusal).get("code") == "no_such_sense", refusal
            time.sleep(0.02)

    with ThreadPoolExecutor(5) as pool:
        merging = pool.submit(merge)
        list(pool.map(keep_writing, [rewrite, relink] * 2, [users[n::4] for n in range(4)]))
        merging.result()

    assert saved_words() == {
        id: (entry, at, text, str(kept) if link == str(spare) else link)
        for id, (entry, at, text, link) in words.items()
        if entry != str(spare)
    }


# ## Made-up dictionaries


def check_largest_definition():
    """The longest texts, in the longest way that JSON can spell them."""
    store(dict.fromkeys(range(1, 101), []), {})
    words = [{"text": "\U0001d160" * 100, "sense_id": sense} for sense in range(1, 101)]
    saved = json.loads(call("PUT", "/senses/1/definition", {"words": words}))["words"]
    assert [{"text": word["text"], "sense_id": word["sense_id"]} for word in saved] == words


def check_floor():
    """The largest dictionary that has a floor. Nearly all of its definitions are slow to try and
    unlock nothing, ten words unlock one sense each, and the last ten together unlock 20."""
    common, singles, best = list(range(1, 10)), range(10, 20), list(range(20, 30))
    definitions = {sense: [] for sense in range(1, 30)}
    definitions |= {sense + 20: [sense] for sense in singles}
    definitions |= {sense: common + [sense] for sense in range(40, 4981)}
    definitions |= {sense: (best * 3)[:29] for sense in range(4981, 5001)}
    assert len(definitions) == 5_000 and sum(map(len, definitions.values())) == 50_000
    store(definitions, {})
    for query in ["", "&max_steps=1", "&max_steps=10"]:
        pictures = report(f"/picture-suggestions?limit=10{query}")["pictures"]
        assert sum(picture["unlocks"] for picture in pictures) >= 20


def make_ladder(senses, width=2, known_words=0, circles=0):
    """Each rung is defined by the next few, and one more sense by each run of neighbours. So each
    picture that's drawn further down unlocks one more sense, and makes one above it needless. The
    other places in a list go to senses that each unlock five, and that may be on a circle.
    Returns the definitions, and the known senses."""
    groups = 49 - width
    rungs = (senses - 6 * groups - known_words + width - 2) // 2
    known = list(range(senses - known_words + 1, senses + 1))
    runs = [list(range(rung, rung + width)) + known for rung in range(1, rungs - width + 2)]
    definitions = runs[1:] + [[]] * width + runs + [[1]]
    for group in range(groups):
        head = len(definitions) + 1
        definitions += [[head + 1] if group < circles else []] + [[head]] * 5
    definitions += [[]] * (senses - len(definitions))
    return dict(enumerate(definitions, 1)), dict.fromkeys(known, 1)


def check_in_time(definitions, known, at_least):
    """However long the search could go on, a list comes in time, and its counts are exact."""
    store(definitions, known)
    for query in ["max_steps=3", ""]:
        started = time.monotonic()
        suggested = report(f"/picture-suggestions?limit=50&{query}")
        assert time.monotonic() - started < 10
        assert sum(picture["unlocks"] for picture in suggested["pictures"]) >= at_least
        assert report(f"/picture-suggestions?limit=50&{query}") == suggested
        draw_suggestions(suggested, query)
        for picture in suggested["pictures"]:
            call("DELETE", f"/senses/{picture['sense']['id']}/picture")


def check_ladders():
    """The search may only stop early beyond 5,000 senses, so it has to be quick on both sides of that."""
    check_in_time(*make_ladder(20_000), at_least=235)
    check_in_time(*make_ladder(50_000), at_least=235)  # Only stopping early gets this one in on time.
    rng = random.Random(1)
    for senses in [5_000, 5_001, rng.randint(5_002, 30_000)]:
        width = rng.randint(2, 4)
        ladder = make_ladder(senses, width, known_words=10 - width, circles=rng.randint(0, 45))
        check_in_time(*ladder, at_least=5 * (49 - width))


def main():
    if not shutil.which("psql"):
        with open(os.environ["SKIP_FILE"], "w") as reason:
            reason.write("psql isn't installed")
        return

    server = subprocess.Popen([os.environ["PROGRAM"]], env={**os.environ, "ADMIN_TOKEN": TOKEN})
    try:
        wait_until_up(server)
        definitions, known = make_up_dictionary()
        check_reports(definitions, known)
        check_class(definitions, known, year=3, max_steps=2)
        check_reports_that_are_held_up(definitions, known)
        check_merge(definitions, known)
        check_largest_definition()
        check_floor()
        check_ladders()
    finally:
        server.terminate()
        server.wait()


main()
