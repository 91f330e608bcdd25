#!/usr/bin/env python3
"""Runs the built program, $PROGRAM, on a simulated sitting whose true answers are known.

The records are packed here, from legacy/omr.h's description, so neither reader checks itself.
An argument sets the number of sheets.
"""
import csv, os, random, struct, subprocess, sys, zlib

rng = random.Random(1)


def pack(serial, questions, choices, length, rows):
    bits = "".join(f"{at:014b}" + "".join(f"{d:06b}" for d in bubbles) for at, bubbles in rows)
    bits += "0" * (-len(bits) % 8)
    body = b"OMR1" + struct.pack(">IBBHB", serial, questions, choices, length, len(rows))
    body += int(bits, 2).to_bytes(len(bits) // 8, "big")
    return body + struct.pack(">I", zlib.crc32(body))


def fill_in(choices, paper, pencil):
    """Returns a candidate's answer to one question, and the bubbles that show it."""
    bubbles = [paper + rng.randint(0, 3) for _ in range(choices)]
    chosen, other = rng.sample(range(choices), 2)
    luck = rng.random()
    if luck < 0.05:
        return "blank", bubbles
    bubbles[chosen] = paper + round(pencil * rng.uniform(0.8, 1.1))
    if luck < 0.06:
        bubbles[other] = paper + pencil
        return "multiple", bubbles
    if luck < 0.16:
        bubbles[other] = paper + round(pencil * rng.uniform(0.1, 0.5))  # an erasure
    return "ABCDEFGH"[chosen], bubbles


def old_answer(rows, question):
    bubbles = rows[question][1] if question < len(rows) else []
    marks = [letter for letter, darkness in zip("ABCDEFGH", bubbles) if darkness >= 28]
    return "blank" if not marks else marks[0] if len(marks) == 1 else "multiple"


def sit(serial):
    """Returns a sheet's record, and each question's true answer, bubbles and old reading."""
    questions, choices = rng.choice([(40, 2), (60, 4), (100, 5), (200, 8)])
    paper, pencil = rng.randint(0, 8), rng.randint(20, 50)
    filled = [fill_in(choices, paper, pencil) for _ in range(questions)]
    lost = rng.sample(range(questions), 3) if rng.random() < 0.05 else []

    length = 260 + 40 * questions
    rows = [(200 + 40 * q + rng.randint(-4, 4), filled[q][1]) for q in range(questions) if q not in lost]
    if rng.random() < 0.05:
        rows = [(length - at, bubbles[::-1]) for at, bubbles in reversed(rows)]

    truth = [
        ("", "", old_answer(rows, q)) if q in lost
        else (answer, " ".join(map(str, bubbles)), old_answer(rows, q))
        for q, (answer, bubbles) in enumerate(filled)
    ]
    return pack(serial, questions, choices, length + rng.randint(-4, 4), rows), truth


sheets = [sit(serial) for serial in range(int(sys.argv[1]) if len(sys.argv) > 1 else 2000)]
with open("scans", "wb") as scans:
    scans.writelines(record for record, _ in sheets)
totals = subprocess.check_output([os.environ["PROGRAM"], "read", "scans", "results"], text=True)

answers = csv.DictReader(open("results/answers.csv"))
queue = csv.DictReader(open("results/review.csv"))
summaries = csv.DictReader(open("results/sheets.csv"))
agreed = doubted = offset = all_queued = all_changed = 0
for serial, (record, truth) in enumerate(sheets):
    queued = changed = 0
    for question, (answer, darkness, old) in enumerate(truth, 1):
        line = next(answers)
        place = (str(serial), str(question))
        assert (line["sheet"], line["question"]) == place, line
        assert (line["darkness"], line["old_reader"]) == (darkness, old), line
        if line["answer"] == "review":
            item = next(queue)
            assert (item["sheet"], item["question"]) == place, item
            assert all(item[column] == line[column] for column in line if column != "answer"), item
            is_changed = line["new_reader"] not in ("", old)
            assert item["reasons"] and ("changed" in item["reasons"].split()) == is_changed, item
            queued += 1
            changed += is_changed
        else:
            assert line["answer"] == answer == old, line
        if answer == old != "multiple":
            agreed += 1
            doubted += line["answer"] == "review"

    summary = next(summaries)
    counts = [int(summary[column]) for column in ("record", "sheet", "offset", "bytes", "changed", "to_review")]
    assert counts == [serial + 1, serial, offset, len(record), changed, queued], summary
    offset += len(record)
    all_queued += queued
    all_changed += changed

assert next(answers, None) is None and next(queue, None) is None and next(summaries, None) is None
assert totals.splitlines()[:3] == [
    f"sheets read: {len(sheets)}",
    f"answers accepted: {sum(len(truth) for _, truth in sheets) - all_queued}",
    f"answers to review: {all_queued}, of which changed: {all_changed}",
], totals

# About 3% of the simulated rows have an erasure that's dark enough to doubt.
assert doubted < 0.04 * agreed, (doubted, agreed)

# The first sheet is fed again after the whole sitting, which changes only its own verdicts.
with open("scans", "ab") as scans:
    scans.write(sheets[0][0])
again = subprocess.run([os.environ["PROGRAM"], "read", "scans", "again"], capture_output=True, text=True)
assert (again.returncode, again.stdout.splitlines()[5:]) == (1, ["sheets with a repeated serial: 2"]), again

answers = csv.DictReader(open("again/answers.csv"))
for line in csv.DictReader(open("results/answers.csv")):
    if line["record"] == "1":
        line["answer"] = "review"
    assert next(answers) == line, line
assert [line["answer"] for line in answers] == ["review"] * len(sheets[0][1])


def settle(folder, *files, expected=len(sheets)):
    """Returns the exit code."""
    command = [os.environ["PROGRAM"], "settle", "scans", folder, *files, "--expect", str(expected)]
    return subprocess.run(command, stdout=subprocess.DEVNULL).returncode


def work_through(folder, reviewer, share):
    """Decides that share of a copy of the folder's queue, and returns which questions those were."""
    queue = csv.reader(open(f"{folder}/review.csv"))
    decided = set()
    with open(f"{reviewer}.csv", "w", encoding="utf-8-sig", newline="") as copy:
        writer = csv.writer(copy)
        writer.writerow(next(queue) + ["decision", "reviewer"])
        for row in queue:
            serial, question = int(row[1]), int(row[2])
            if rng.random() < share:
                decided.add((serial, question))
                row += [sheets[serial][1][question - 1][0] or "blank", reviewer]
            writer.writerow(row)
    return decided


# The second scan is dropped, and two rounds of review then give every candidate's true answers.
with open("drops.csv", "w") as drops:
    drops.write(f"record,sheet,question,decision,reviewer\n{len(sheets) + 1},0,,drop,R0\n")
assert settle("round0", "drops.csv") == 1
assert open("round0/review.csv").read() == open("results/review.csv").read()

first = work_through("round0", "R1", 0.8)
assert settle("round1", "drops.csv", "R1.csv") == 1
second = work_through("round1", "R2", 1)
assert settle("round2", "drops.csv", "R1.csv", "R2.csv") == 0
assert len(first) + len(second) == all_queued

finals = csv.DictReader(open("round2/final.csv"))
for serial, (_, truth) in enumerate(sheets):
    for question, (answer, _, old) in enumerate(truth, 1):
        reviewer = "R1" if (serial, question) in first else "R2" if (serial, question) in second else ""
        line = list(next(finals).values())
        assert line == [str(serial + 1), str(serial), str(question), answer or "blank", old, reviewer], line
assert next(finals, None) is None

# Had the second scan been another candidate's, a correction would make it final too.
with open("correction.csv", "w") as correction:
    record = len(sheets) + 1
    correction.write(f"record,sheet,question,decision,reviewer\n{record},0,,serial 4294967295,R0\n")
    for question, (answer, _, _) in enumerate(sheets[0][1], 1):
        correction.write(f"{record},0,{question},{answer or 'blank'},R0\n")
assert settle("both", "correction.csv", "R1.csv", "R2.csv", expected=len(sheets) + 1) == 0
assert open("both/serials.csv").readlines()[1:] == [f"{record},0,4294967295,R0\n"]
assert open("both/final.csv").read() == open("round2/final.csv").read() + "".join(
    f"{record},4294967295,{question},{answer or 'blank'},{old},R0\n"
    for question, (answer, _, old) in enumerate(sheets[0][1], 1)
)
