"""Times a build on five million rows: run.py PROGRAM SCRATCH_FOLDER [-v].

It ends with a digest of the queries' answers, which has to be the same for every build.
"""
import collections
import hashlib
import os
import shutil
import subprocess
import sys
import time

COLUMNS = ["path:text", "owner:text", "kind:text", "size:int", "modified:int", "inode:int"]
DELETES = ["modified<1640000000", "path^=/srv/projects/", "kind=log", "owner=user007"]
QUERIES = [
    "owner=user003", "owner=user250", "kind=video", "kind=log", "path^=/srv/media/",
    "path^=/srv/home/plan1",
]

program, scratch = os.path.abspath(sys.argv[1]), sys.argv[2]
generator = os.path.join(os.path.dirname(os.path.abspath(__file__)), "inventory.py")
seconds, megabytes, answers = collections.Counter(), collections.Counter(), hashlib.sha256()


def run(part, *arguments):
    """Runs the program with its output in the file `out`, and charges it to a part of the load."""
    if os.path.exists("out"):
        os.remove("out")
    with open("out", "wb") as out:
        start = time.perf_counter()
        done = subprocess.run(
            ["time", "-f", "%M", program, *arguments], stdout=out, stderr=subprocess.PIPE
        )
        elapsed = time.perf_counter() - start
    assert done.returncode == 0, (arguments, done.stderr)
    if part:
        peak = int(done.stderr) / 1024
        seconds[part] += elapsed
        megabytes[part] = max(megabytes[part], peak)
        if "-v" in sys.argv:
            print(f"{elapsed:8.3f} s {peak:6.1f} MB  {' '.join(arguments)}")


def fresh_copy():
    shutil.rmtree("db", ignore_errors=True)
    shutil.copytree("loaded", "db")
    os.sync()


os.makedirs(scratch, exist_ok=True)
os.chdir(scratch)
for name, arguments in [("rows", ["5000000", "1000", "1"]), ("more", ["1000000", "20000000", "2"])]:
    if not os.path.exists(name):
        with open(name, "wb") as file:
            subprocess.run([sys.executable, generator, *arguments], stdout=file, check=True)

shutil.rmtree("loaded", ignore_errors=True)
os.sync()
run(None, "create", "loaded", *COLUMNS, *(f"--index={it.split(':')[0]}" for it in COLUMNS))
run("first load", "load", "loaded", "rows")
for condition in DELETES:
    # A trial run finds the middle of the delete.
    fresh_copy()
    run(None, "delete", "db", condition)
    steps = sum(line.startswith("step") for line in open("out"))

    fresh_copy()
    run("deletes", "delete", "db", condition, "--steps", str(steps // 2))
    while "gone" not in open("out").read():
        run("deletes", "resume", "db", "--steps", "1")
    for query in QUERIES:
        for command in ["count", "find"]:
            run(command + "s", command, "db", query)
            answers.update(b"".join(sorted(open("out", "rb"))))
    run("deletes", "resume", "db")
    if "-v" in sys.argv:
        subprocess.run([program, "status", "db"])
    run("later loads", "load", "db", "more")
    run(None, "check", "db")

for part in seconds:
    print(f"{part:12} {seconds[part]:8.3f} s {megabytes[part]:6.1f} MB")
print(f"{'total':12} {sum(seconds.values()):8.3f} s {max(megabytes.values()):6.1f} MB")
print(f"pages: {os.path.getsize('loaded/pages') >> 20} MB, answers: {answers.hexdigest()[:12]}")
