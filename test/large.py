#!/usr/bin/env python3
# Runs a round far larger than any town's through the built program, and adds up its answer again.
import collections
import json
import os
import random
import subprocess

rng = random.Random(1)
limits = [
    dict(year=year, permits=200_000, sewer=55_000_000, affordable_reserve=40_000,
         single_lot_reserve=5_000)
    for year in range(2027, 2047)
]
for every_other_year in limits[::2]:
    every_other_year["builder_limit"] = 40


def application(number):
    category = rng.choice(["general", "general", "affordable", "single_lot"])
    sizes = [1] if category == "single_lot" else [rng.randint(1, 40) for _ in range(4)]
    phases = [dict(homes=homes, sewer=homes * rng.randint(200, 350)) for homes in sizes]
    # One builder is behind a tenth of the projects, and some name none.
    builder = rng.choices([None, "Acme", f"Builder {rng.randrange(40_000)}"], [1, 1, 8])[0]
    return dict(name=f"Project {number}", builder=builder, category=category,
                score=rng.randint(0, 100), phases=phases)


applications = [application(number) for number in range(50_000)]
# One project with a very long chain of phases, which reaches into the last year.
applications.append(dict(name="Chain", score=101, phases=[dict(homes=50, sewer=1)] * 50_000))
with open("round.json", "w") as file:
    json.dump(dict(year=2027, future_percent=50, waiting_credit=5, limits=limits,
                   applications=applications), file)


def run(name, *arguments, file="round.json"):
    command = [os.environ["PROGRAM"], name, file, *arguments]
    return subprocess.run(command, check=True, stdout=subprocess.PIPE, timeout=60).stdout


plan = json.loads(run("plan", "--json"))
assert [year["limits"] for year in plan["schedule"]] == limits
for year in plan["schedule"]:
    homes = sum(grant["homes"] for grant in year["grants"])
    sewer = sum(grant["sewer"] for grant in year["grants"])
    percent = 100 if year["limits"]["year"] == 2027 else 50
    assert 0 < homes * 100 <= year["limits"]["permits"] * percent
    assert 0 < sewer * 100 <= year["limits"]["sewer"] * percent
    assert year["free_permits"] == year["limits"]["permits"] - homes
    assert year["free_sewer"] == year["limits"]["sewer"] - sewer

# Each year's builders add up to its grants, and no commitment takes one past the limit.
builder_of = {it["name"]: it.get("builder") for it in applications}
builders = [builder for builder in dict.fromkeys(builder_of.values()) if builder]
for year in plan["schedule"]:
    has = collections.defaultdict(lambda: dict(general=[], affordable=[], single_lot=[]))
    for grant in year["grants"]:
        builder = builder_of[grant["project"]] or grant["project"]
        has[builder][grant["category"]].append(grant["homes"])
    assert year["builders"] == [
        dict(builder=builder, **{category: sum(homes) for category, homes in has[builder].items()})
        for builder in builders if builder in has
    ]
    if year["limits"]["year"] > 2027 and "builder_limit" in year["limits"]:
        assert all(len(it["general"]) == 1 or sum(it["general"]) <= 40 for it in has.values())

# Every phase is in the plan exactly once.
listed = [(it["project"], it["phase"]) for year in plan["schedule"] for it in year["grants"]]
listed += [(it["project"], phase["phase"]) for it in plan["waiting"] for phase in it["phases"]]
entered = [(it["name"], at + 1) for it in applications for at in range(len(it["phases"]))]
assert sorted(listed) == sorted(entered)

assert run("plan").count(b"\n") > len(entered)
next_round = json.loads(run("next"))
credits = {it["name"]: it["credit"] for it in next_round["applications"]}
assert all(credits[it["project"]] == it["next_credit"] for it in plan["waiting"])

# The chain's last promise moves to a year that's added for it, and nothing else changes.
next_round["limits"].append(dict(limits[-1], year=2047))
with open("next.json", "w") as file:
    json.dump(next_round, file)
promised = [phase for phase in next_round["applications"][-1]["phases"] if "granted" in phase]
promised[-1]["granted"] = 2047
moved = run("postpone", "chain", str(len(promised)), "2047", file="next.json")
assert json.loads(moved) == next_round


# Typing each builder in several ways changes no award, and a very long name is no trouble.
def respelled(name):
    return name and " \u00a0".join(name.upper().split()).replace("I", rng.choice("iIıİ"))


for it in applications:
    it["builder"] = respelled(it.get("builder"))
applications[-1]["builder"] = "İ" + "\u0323\u0307" * 100_000 + " " * 100_000 + "ı" * 100_000
with open("respelled.json", "w") as file:
    json.dump(dict(year=2027, future_percent=50, waiting_credit=5, limits=limits,
                   applications=applications), file)
again = json.loads(run("plan", "--json", file="respelled.json"))
assert [year["grants"] for year in again["schedule"]] == [it["grants"] for it in plan["schedule"]]
assert again["waiting"] == plan["waiting"]
