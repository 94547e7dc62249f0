#!/usr/bin/env python3
"""Times the built program at gyms that have both kilogram and pound plates."""
import os
import random
import subprocess

BARS = ["20", "15", "20.412"]
STOCK = {
    "25": 20, "20": 30, "15": 12, "10": 20, "5": 20, "2.5": 16, "1.25": 10, "0.5": 4, "0.25": 4,
    "20.412": 40, "15.876": 12, "11.34": 20, "4.536": 20, "2.268": 20, "1.134": 16,
}
PLENTY = dict.fromkeys(STOCK, 999)


def write(name, headings, rows):
    with open(name, "w") as out:
        print(headings, *rows, sep="\n", file=out)


def write_gyms(stocks):
    rows = []
    for gym, stock in enumerate(stocks, 1):
        rows += [f"G{gym},bar,{bar}," for bar in BARS]
        rows += [f"G{gym},plate,{size},{count}" for size, count in stock.items()]
    write("gyms.csv", "gym,item,weight,count", rows)


def write_clients(clients):
    """Each client is (gym, best)."""
    rows = [f"C{at},G{gym},Squat,{best}" for at, (gym, best) in enumerate(clients, 1)]
    write("clients.csv", "client,gym,lift,best", rows)


def run(command, *options):
    """Returns the cells of each line that has a load. A run may take 10 seconds."""
    arguments = [os.environ["PROGRAM"], command, "plan.csv", "clients.csv", "gyms.csv", *options]
    done = subprocess.run(arguments, check=True, stdout=subprocess.PIPE, text=True, timeout=10)
    lines = [line for line in done.stdout.splitlines() if "x5 " in line]
    return [[cell.strip() for cell in line.split("  ") if cell] for line in lines]


# The load and plates of the warm-up, and then of the work set, for each best. They're copied from
# the output that the owner gave as right for these 20 gyms, which the program also printed when it
# still worked out every load up to 10,000. So don't renew them from what it prints now.
ANSWERS = {
    60: ("25", "2.5", "42", "10 + 2x0.5"),
    70: ("29.072", "4.536", "49", "10 + 2.5 + 1.25 + 0.5 + 0.25"),
    80: ("30", "5", "56", "15 + 2.5 + 0.5"),
    90: ("35", "5 + 2.5", "63", "20 + 1.25 + 0.25"),
    100: ("40", "10", "70", "25"),
    110: ("42.68", "11.34", "77", "25 + 2.5 + 2x0.5"),
    120: ("50", "15", "84", "25 + 5 + 1.25 + 0.5 + 0.25"),
    130: ("51.752", "15.876", "91", "25 + 10 + 0.5"),
    140: ("51.752", "15.876", "98", "25 + 10 + 2.5 + 1.25 + 0.25"),
    150: ("60.824", "20.412", "105", "25 + 15 + 2.5"),
    160: ("60.824", "20.412", "112", "25 + 20 + 2x0.5"),
    170: ("70", "25", "119", "25 + 20 + 2.5 + 1.25 + 0.5 + 0.25"),
    180: ("70", "25", "126", "2x25 + 2.5 + 0.5"),
    190: ("70", "25", "133", "2x25 + 5 + 1.25 + 0.25"),
    200: ("70", "25", "140", "2x25 + 10"),
    210: ("83.504", "20.412 + 11.34", "147", "2x25 + 10 + 2.5 + 2x0.5"),
    220: ("91.752", "20 + 15.876", "154", "2x25 + 15 + 1.25 + 0.5 + 0.25"),
    230: ("92.68", "25 + 11.34", "161", "2x25 + 20 + 0.5"),
    240: ("100", "25 + 15", "168", "2x25 + 20 + 2.5 + 1.25 + 0.25"),
    250: ("101.752", "25 + 15.876", "175", "3x25 + 2.5"),
}

write("plan.csv", "lift,week,percent,sets,reps,warmups", ["Squat,1,70,3,5,5@60"])
for stocks, bests in [([STOCK] * 20, list(ANSWERS)), ([STOCK], [250]), ([PLENTY], [250])]:
    write_gyms(stocks)
    write_clients(enumerate(bests, 1))
    expected = [ANSWERS[best] for best in bests]
    assert [(cells[3], cells[6]) for cells in run("cards")] == [one[2:] for one in expected]
    lifted = [(cells[1], cells[4]) for cells in run("sessions")]
    assert lifted == [line for one in expected for line in [one[:2], one[2:]]]

# The time depends on what's printed, and not on what else the gyms could build. So any mix of
# plates is quick, in any number, and so are thousands of gyms and clients that aren't printed.
rng = random.Random(1)
KILOGRAMS = [25, 20, 15, 10, 5, 2.5, 2, 1.25, 1, 0.5, 0.25]
POUNDS = [round(pounds * 0.45359237, 3) for pounds in [100, 55, 45, 35, 25, 15, 10, 5, 2.5, 1.25]]


def draw_stock():
    sizes = rng.sample(KILOGRAMS, rng.randint(4, 9)) + rng.sample(POUNDS, rng.randint(3, 6))
    return {size: rng.choice([rng.randint(2, 40), 999]) for size in sizes}


for _ in range(5):
    write_gyms([draw_stock() for _ in range(20_000)])
    gym, best = rng.randint(1, 20_000), rng.randint(150, 250)
    write_clients([(gym, best)] + [(at % 20_000 + 1, 10_000) for at in range(50_000)])
    [week] = run("cards", "--client", "C1")
    _, work = run("sessions", "--client", "C1")
    assert week[3:7] == work[1:5] and 0.65 * best < float(work[1]) <= best * 70 / 100, (week, work)
