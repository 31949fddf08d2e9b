"""Writes street.json and log.csv, for the scripts beside this."""
import json

DIRECTIONS = ["East", "West"]
LAMP_CHANGES = [(0, "red"), (30, "green"), (57, "amber")]


def write_street(names, **fields):
    """Writes a street whose junctions are 30 s apart, and each have these fields."""
    junctions = [{"name": name, "travel_seconds": 30, **fields} for name in names]
    with open("street.json", "w") as file:
        json.dump({"name": "Long Road", "onward": "East", "back": "West", "junctions": junctions}, file)


def append_to_log(*pieces):
    with open("log.csv", "a") as file:
        file.writelines(pieces)


def minutes_of_day(names, first_car):
    """Returns the lines of each minute of 2027-01-08, as a text for each.

    In each 60 s cycle, twelve vehicles reach each approach a second apart, on detectors 0 and 1 in
    turn. `first_car` gives the second of the first, for a junction's name and a direction.
    """
    events = []
    for name in names:
        for direction in DIRECTIONS:
            for second, color in LAMP_CHANGES:
                events.append((f"{second:02}.0", f"{name},{color},{direction}"))
            for car in range(12):
                second, lane = first_car(name, direction) + car, car % 2
                events.append((f"{second:02}.0", f"{name},on,{direction},{lane}"))
                events.append((f"{second:02}.4", f"{name},off,{direction},{lane}"))

    cycle = "".join(f"MINUTE:{second}Z,{event}\n" for second, event in sorted(events))
    return [cycle.replace("MINUTE", f"2027-01-08T{i // 60:02}:{i % 60:02}") for i in range(1440)]
