"""Writes the load that panelcast is timed on: python3 bench/load.py FOLDER [PANELS]"""
import datetime
import math
import random
import sys

WOODS = "ash beech birch cherry elm lime mahogany maple oak pine poplar spruce teak walnut".split()
CUTS = "flat rift quarter".split()
FINISHES = "bare wax oil veneer shellac varnish paint".split()
MINUTES = 365 * 24 * 60


def panel(number):
    if random.random() < 0.5:
        joint = ["fixed", random.choice([0, 0, 0.5, 1]), random.choice([0, 0, 0.5, 1])]
    else:
        joint = ["floating", f"{random.uniform(0.5, 5):.1f}", f"{random.uniform(1, 8):.1f}"]
    own = ["", ""]
    if random.random() < 0.1:
        own = [f"{random.uniform(0.1, 0.42):.3f}", f"{random.uniform(0.12, 0.55):.3f}"]
    return [
        f"object {number // 6} panel {number % 6}", random.choice(WOODS), random.choice(CUTS),
        random.randint(60, 900), f"{random.uniform(3, 45):.1f}", random.choice(FINISHES),
        random.choice(FINISHES), *joint, f"{random.uniform(45, 55):.1f}", *own,
    ]


def reading(minute):
    season = 47 - 18 * math.cos(2 * math.pi * (minute / MINUTES - 0.05))
    humidity = season + 4 * math.sin(2 * math.pi * minute / 1440) + random.gauss(0, 1.5)
    time = datetime.datetime(2026, 1, 1) + datetime.timedelta(minutes=minute)
    return [f"{time:%Y-%m-%d %H:%M}", f"{humidity:.1f}"]


def write(path, header, rows):
    with open(path, "w") as file:
        print(header, file=file)
        for row in rows:
            print(*row, sep=",", file=file)


random.seed(1)
write(
    f"{sys.argv[1]}/panels.csv",
    "name,wood,cut,width_mm,thickness_mm,front,back,joint,swell_room_mm,shrink_room_mm,"
    "measured_at_rh,swelling,diffusivity",
    map(panel, range(int(sys.argv[2]) if len(sys.argv) > 2 else 500_000)),
)
write(f"{sys.argv[1]}/log.csv", "time,humidity", map(reading, range(MINUTES)))
