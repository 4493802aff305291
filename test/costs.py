#!/usr/bin/env python3
# Measures what no claim here can say: the work that a query does, and the heap that a table holds.
# `stet eval --cost` counts both exactly, so there's no tolerance. The helpers are in layover.tests.

import json
import subprocess

# Each has the rules, and then the list of airports.
BY_CARRIER = [
    "workloads.hub(1, 100), []",
    "workloads.hub(2, 3000), []",
    "workloads.booking_hub(1, 1000), workloads.world()",
]
SEARCHED = ["samples.rules(), []", "workloads.hub(1, 20), []", "workloads.tangle(1, 60), []"]
BY_CARRIER_WITH_PLACES = [
    "workloads.world_hub(1, 100), workloads.world()",
    "workloads.world_hub(2, 1000), workloads.world()",
    "small_routes.random_rules(1, 255), samples.airports()",
]
SEARCHED_WITH_PLACES = [
    "workloads.tangle(2, 60) + workloads.world_hub(2, 10), workloads.world()",
    "workloads.tangle(1, 40) + workloads.world_hub(1, 0), workloads.world()",
]


def measure(calls):
    """Returns each call's result, its work and its peak of heap."""
    command = ["stet", "eval", "layover.stet", "--cost", "--json"]
    done = subprocess.run(command, input="\n".join(calls), stdout=subprocess.PIPE, text=True)
    lines = json.loads(done.stdout)["lines"]
    assert len(lines) == len(calls), done.stdout
    for line in lines:
        assert [case["ending"] for case in line["cases"]] == ["finished"], line
    return [line["cases"][0] for line in lines]


def check_work(lists, layout):
    """Rule 5: 1,000 queries take the same work, whatever the rules, airports and connections."""
    for query in [":lookup", ":check", ":lookup_all"]:
        calls = [f"ask({rules}, {query}, {count})" for rules in lists for count in (0, 1000)]
        cases = measure(calls)
        assert all(case["results"] == [f'"{layout}"'] for case in cases), cases
        work = [asked["work"] - idle["work"] for idle, asked in zip(cases[::2], cases[1::2])]
        assert work[0] > 0 and len(set(work)) == 1, f"{query} takes {work} for {lists}"


def check_memory(lists):
    """Rule 4: a table holds exactly its memory_size() on the heap."""
    cases = measure([f"hold({rules}, {keeps})" for rules in lists for keeps in ("false", "true")])
    for rules, dropped, kept in zip(lists, cases[::2], cases[1::2]):
        held = kept["peak_bytes"] - dropped["peak_bytes"]
        counted = int(kept["results"][0])
        assert held == counted, f"{rules} holds {held} bytes, and counts {counted}"


check_work(BY_CARRIER, "by_carrier")
check_work(SEARCHED, "searched")
check_work(BY_CARRIER_WITH_PLACES, "by_carrier")
check_work(SEARCHED_WITH_PLACES, "searched")
check_memory(BY_CARRIER + BY_CARRIER_WITH_PLACES)
check_memory(SEARCHED + SEARCHED_WITH_PLACES)
