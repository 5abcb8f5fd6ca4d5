#!/bin/sh
# Combines forty volumes of 5,000 headings each, and checks that every cited page comes out under
# its heading. The last volume also has a chain of 20,000 references. A second run has marks on most
# of the pages, and checks those too, in the full index and in that of one mark.
set -eu

cat > check.py <<'PYTHON'
import gc, os, random, re, subprocess, sys

gc.disable()  # It would keep scanning the millions of pages below.
random.seed(1)
def word():
    return "".join(random.choice("bcdfghlmnprstw") + random.choice("aeiou") for _ in range(3)).title()

surnames, given_names = [word() for _ in range(3000)], [word() for _ in range(200)]
names = sorted({f"{random.choice(surnames)}, {random.choice(given_names)}" for _ in range(50000)})
preferred = dict(zip(names[0:4000:2], names[1:4000:2]))
with open("preferred", "w") as file:
    file.writelines(f"{by} = {variant}\n" for variant, by in preferred.items())

forms, options = [("", [""])], []
if "marks" in sys.argv:
    with open("marks", "w") as file:
        file.write("photo = illus = *\nmap\nnote = n\n")
    options = ["-m", "marks"]
    forms += [("*", ["photo"]), ("n", ["note"]), (" Map", ["map"]), ("\n(map,\n illus.)", ["photo", "map"])]

cited = set()
def cite(volume, heading):
    first = random.randint(100, 390)
    last = first + random.randint(1, 6)
    typed, marks = random.choice(forms) if options else forms[0]
    cited.update((heading, volume, page // 100, page, mark) for page in range(first, last + 1) for mark in marks)
    return f"{first}-{str(last)[1:] if first // 100 == last // 100 else last}{typed}"

files = [f"volume{volume}" for volume in range(1, 41)]
for volume, path in enumerate(files, 1):
    with open(path, "w") as file:
        file.write(f"Volume {volume}\n")
        file.writelines(f"Issue {n}: pages {n}00-{n}99\n" for n in (1, 2, 3))
        for name in random.sample(names, 5000):
            main = preferred.get(name, name)
            file.write(f"{name}, {cite(volume, (main,))}, {cite(volume, (main,))}\n")
            if random.random() < 0.3:
                file.write(f"  - farm, {cite(volume, (main, 'farm'))}; see also\n      {name}\n")
        if volume == 40:
            file.writelines(f"{{Link {n}}}, see Link {n + 1}\n" for n in range(20000))
            file.write(f"Link 20000, {cite(volume, ('Link 20000',))}\n")

def check(more, expected):
    subprocess.run([os.environ["PROGRAM"], *files, *options, *more, "-p", "preferred", "-o", "index", "-r", "report"], check=True)

    listed, links = set(), 0
    for line in open("index").read().splitlines():
        links += line.endswith(", see Link 20000")
        if ":" not in line:
            main = line
            continue
        start = line.rindex(", ", 0, line.index(":"))
        if line.startswith("  - "):
            heading = (main, line[4:start])
        else:
            main = line[:start]
            heading = (main,)
        for group in line[start + 2:].split("; see also ")[0].split("; "):
            issue, ranges = group.split(":")
            volume, number = map(int, issue.split("."))
            for first, last, marks in re.findall(r"(\d+)(?:-(\d+))?(?: \((.*?)\))?", ranges):
                pages = range(int(first), int(last or first) + 1)
                listed.update((heading, volume, number, page, mark) for page in pages for mark in marks.split(", "))

    assert listed == expected, sorted(listed ^ expected)[:5]
    report = open("report").read()

    # The chain is printed if its end keeps a page, and is reported if it doesn't.
    is_kept = any(page[0] == ("Link 20000",) for page in expected)
    stranded = len(re.findall(r", see Link \d+ \(left out\)", report))
    assert (links, stranded) == ((20000, 0) if is_kept else (0, 20000)), (links, stranded)
    return report

full_report = check([], cited)
if options:
    photos = {page for page in cited if page[4] == "photo"}
    assert check(["--only", "photo"], photos).startswith(full_report)
PYTHON

python3 check.py
python3 check.py marks
