"""Prints made-up logs for homes with 100 Ah batteries: make_logs.py [--floating] [UNITS [DAYS]]

Each unit is named after the truth about it, as in worn-0001-52Ah. The homes have cloudy days,
phones on charge by day, a standby load, charging losses, slow-settling voltages, sensors that are
off, and loggers that drop out. With --floating, a charger holds each full battery at 13.6 V until
the lights come on at sunset, so a home seldom rests except at dawn.
"""
import math
import random
import sys
from datetime import datetime, timedelta

STEPS_PER_HOUR = 12
RESTING_VOLTS = [11.36, 11.51, 11.66, 11.81, 11.96, 12.10, 12.24, 12.37, 12.50, 12.62, 12.73]

# For each kind of home: the range of its capacity, a clear day's charge and an evening's use, all
# in Ah, and the hour at which the lights come on.
KINDS = [
    ("healthy", (92, 105), 75, 32, 19.5),
    ("worn", (35, 62), 75, 28, 19.5),
    ("undercharged", (92, 105), 46, 55, 21),
    ("idle", (50, 105), 75, 4, 19.5),  # It's never cycled deeply.
    ("busy", (92, 105), 46, 55, 18.5),  # It rests only at dawn, and is always empty by then.
]


def resting_volts(level):
    tenth = min(int(level * 10), 9)
    low, high = RESTING_VOLTS[tenth], RESTING_VOLTS[tenth + 1]
    return low + (high - low) * (level * 10 - tenth)


def print_unit(number, times):
    rng = random.Random(number)
    kind, capacities, clear_day_ah, evening_ah, lights_on = KINDS[number % len(KINDS)]
    if floating:
        lights_on = 18.5
    capacity = rng.randint(*capacities)
    name = f"{kind}-{number:04}-{capacity}Ah"
    bias, gain = rng.uniform(-0.5, 0.5), rng.uniform(0.98, 1.02)
    level, lag, silent_steps, rows = 0.5, 0.0, 0, []
    for step, time in enumerate(times):
        hour = step / STEPS_PER_HOUR % 24
        if hour == 0:
            peak_amps = clear_day_ah * math.pi / 24 * rng.choice([0.4, 0.8, 1, 1])
            evening_amps = evening_ah / 4 * rng.uniform(0.7, 1.3)
            charges_phones = rng.random() < 0.5

        sun = peak_amps * max(math.sin((hour - 6.5) / 12 * math.pi), 0)
        load = 0.05 + evening_amps * ((hour - lights_on) % 24 < 4)
        load += 1.5 * (charges_phones and 15 <= hour < 17)
        # The controller tapers the charge near the top, and cuts the load near the bottom.
        amps = min(sun - load * (level > 0.2), (1 - level) * capacity)
        lag += (0.015 * amps - lag) * (1 - math.exp(-1 / STEPS_PER_HOUR / 0.8))
        is_held = floating and amps < sun - load
        volts = (13.6 if is_held else resting_volts(level) + 0.02 * amps + lag) + rng.gauss(0, 0.01)
        level += amps * (0.93 if amps > 0 else 1) / STEPS_PER_HOUR / capacity

        if rng.random() < 0.0005:
            silent_steps = rng.randint(4, 100)
        if silent_steps > 0:
            silent_steps -= 1
        else:
            rows.append(f"{name},{time},{volts:.2f},{gain * amps + bias + rng.gauss(0, 0.03):.2f}\n")

    sys.stdout.writelines(rows)


floating = "--floating" in sys.argv
numbers = [int(word) for word in sys.argv[1:] if word != "--floating"]
units = numbers[0] if numbers else len(KINDS)
days = numbers[1] if len(numbers) > 1 else 30
times = [
    (datetime(2026, 11, 1) + timedelta(hours=step / STEPS_PER_HOUR)).isoformat() + "+03:00"
    for step in range(days * 24 * STEPS_PER_HOUR)
]
print("unit,time,voltage,current")
for number in range(units):
    print_unit(number, times)
