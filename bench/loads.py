"""Writes the loads that README.md times into a folder: python3 bench/loads.py FOLDER

    allflags FOLDER/twenty FOLDER/people-20 > report
    allflags FOLDER/forty FOLDER/people-3 > report
    allflags demo/enrollment.txt FOLDER/demo-people > report
    allflags FOLDER/forty FOLDER/people-2000 --rollout FOLDER/rollout-120 > report
    allflags FOLDER/price FOLDER/prices --rollout FOLDER/at-most-1 > report

people-2000 suits both programs, once they're fast.
"""
import itertools
import pathlib
import random
import sys

INPUTS = 12


def action(rng):
    kind = rng.random()
    if kind < 0.78:
        name, step, most = ("risk", rng.randint(1, 12), 100) if kind < 0.6 else ("factors", 1, 4)
        if rng.random() < 0.5:
            return [f"add {name} {name} {step}", f"min {name} {name} {most}"]
        return [f"sub {name} {name} {step}", f"max {name} {name} 0"]
    if kind < 0.9:
        return [f"set days {rng.choice([1, 7, 14, 30, 90])}"]
    return [f"gt high risk {rng.randint(80, 98)}", "jump_if high refuse"]


def service(flags, rules):
    rng = random.Random(flags)

    def flag_near(rule):
        if rng.random() < 1 / 7:
            return f"setting_{rng.randrange(flags)}"
        return f"setting_{min(flags - 1, max(0, rule * flags // rules + rng.randint(-1, 1)))}"

    lines = [f"flag setting_{i}" for i in range(flags)] + [f"input in{i}" for i in range(INPUTS)]
    lines += ["set risk 30", "set factors 1", "set days 30"]
    for rule in range(rules):
        lines.append(f"# Rule {rule}")
        test = rng.choice(["ge", "lt"])
        lines.append(f"{test} applies in{rng.randrange(INPUTS)} {rng.randint(10, 90)}")
        if rng.random() < 0.5:
            lines.append(f"both applies applies {flag_near(rule)}")
            lines.append(f"jump_unless applies after{rule}")
        else:
            lines.append(f"jump_unless applies after{rule}")
            for _ in range(2):
                jump = rng.choice(["jump_if", "jump_unless"])
                lines.append(f"{jump} {flag_near(rule)} after{rule}")
        lines += action(rng) + [f"after{rule}:"]

    lines += ["div band risk 20", "return enrolled band=band factors=factors days=days"]
    return lines + ["refuse:", "return refused"]


def people(count, highest):
    rng = random.Random(1)
    return [
        f"person{i} " + " ".join(f"{name}={rng.randint(0, top)}" for name, top in highest.items())
        for i in range(count)
    ]


def rollout(flags, rules, reach):
    """Each rule names a few flags, from a run of `reach` of them."""
    rng = random.Random(rules)
    lines = ["bad refused"]
    for _ in range(rules):
        start = rng.randint(0, flags - reach)
        named = rng.sample(range(start, start + reach), rng.randint(3, 4))
        words = [f"{'!' if rng.random() < 0.3 else ''}setting_{flag}" for flag in named]
        lines.append("never " + ",".join(words))
    return lines


def price(flags, rules):
    """Nearly every combination gives a price of its own."""
    lines = [f"flag f{i}" for i in range(flags)] + ["input s"]
    for k in range(rules):
        lines += [f"jump_unless f{k % flags} n{k}", f"mul s s {90 + k * 7 % 23}", "div s s 100"]
        lines += [f"add s s {k * k * 37 % 1000}", f"n{k}:"]
    return lines + ["gt t s 200000", "jump_if t high", "return ok", "high:", "return over"]


def at_most(count):
    too_many = itertools.combinations(range(16), count + 1)
    return ["bad over"] + ["never " + ",".join(f"f{i}" for i in on) for on in too_many]


def needs(pairs):
    return ["bad over"] + [f"never f{flag},!f{needed}" for flag, needed in pairs]


files = {"twenty": service(20, 200), "forty": service(40, 120), "price": price(16, 64)}
for count in [3, 20, 2000]:
    files[f"people-{count}"] = people(count, {f"in{i}": 100 for i in range(INPUTS)})
for rules, reach in [(3, 40), (10, 40), (30, 40), (120, 5)]:
    files[f"rollout-{rules}"] = rollout(40, rules, reach)
files["rollout-twenty"] = rollout(20, 6, 20)
files["prices"] = [f"p{i} s={100_000 + i}" for i in range(2000)]
files["at-most-1"] = at_most(1)
files["at-most-2"] = at_most(2)
files["stages"] = needs((i + 1, i) for i in range(15))
files["groups"] = needs((i, i - i % 4 + (i + 1) % 4) for i in range(16))
files["demo-people"] = people(
    80_000, dict(age=90, invited=1, via_sso=1, risk=100, on_vpn=1, new_device=1, smartphone=1)
)

folder = pathlib.Path(sys.argv[1])
folder.mkdir(parents=True, exist_ok=True)
for name, lines in files.items():
    (folder / name).write_text("\n".join(lines) + "\n")
