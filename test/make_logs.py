"""make_logs.py DAYS EXCAVATORS HOURS

Writes buckets.csv, trucks.csv and breaks.csv for a made-up job, and prints the number of loads.
Each excavator starts the day with three trucks, and gets four more after the morning break.
"""
import heapq
import random
import sys
from datetime import datetime, timedelta

days, excavators, hours = map(int, sys.argv[1:])
rng = random.Random(1)
BREAK_START, BREAK_END = 7200, 8100  # seconds into the shift
buckets, trucks, breaks = [], [], []
loads = 0


def after(start, least, most):
    end = start + rng.randint(least, most)
    return end + BREAK_END - BREAK_START if start <= BREAK_START < end else end


def work_shift(stamp, number):
    global loads
    excavator, cut = f"EX{number}", f"Cut {number}"
    arrivals = [(n * 90 + (BREAK_END if n > 2 else 0), f"T{number}{n + 1}") for n in range(7)]
    free = 0
    while arrivals[0][0] < hours * 3600:
        now, truck = heapq.heappop(arrivals)
        trucks.append(f"{stamp(now)},{truck},arrive,{cut},")
        if now - free > 120:  # The operator tidies the face while there's no truck.
            buckets.append(f"{stamp(free + 40)},{excavator},{cut}")

        now, tonnes = max(now, free), 0
        for swing in range(5):
            now = after(now, 22, 30) if swing else after(now, 35, 50)
            tonnes += rng.uniform(5.4, 6.4)
            buckets.append(f"{stamp(now)},{excavator},{cut}")
            trucks.append(f"{stamp(now + rng.randint(1, 4))},{truck},payload,,{tonnes:.1f}")

        free = now
        zone, haul = ("Embankment", 240) if rng.random() < 0.75 else ("Spoil heap", 150)
        for row, least, most in [
            (f"leave,{cut}", 6, 12),
            (f"arrive,{zone}", haul, haul + 50),
            ("tip_start,", 5, 60),
            ("tip_end,", 40, 60),
            (f"leave,{zone}", 5, 10),
        ]:
            now = after(now, least, most)
            trucks.append(f"{stamp(now)},{truck},{row},")

        heapq.heappush(arrivals, (after(now, haul - 50, haul - 10), truck))
        loads += 1


for day in range(days):
    def stamp(seconds):
        return datetime(2027, 1, 4, 7) + timedelta(days=day, seconds=seconds)

    breaks.append(f"{stamp(BREAK_START)},{stamp(BREAK_END)}")
    for number in range(1, excavators + 1):
        work_shift(stamp, number)

for name, header, rows in [
    ("buckets", "time,excavator,zone", buckets),
    ("trucks", "time,truck,event,zone,tonnes", trucks),
    ("breaks", "start,end", breaks),
]:
    with open(f"{name}.csv", "w") as file:
        print(header, *sorted(rows), sep="\n", file=file)

print(loads)
