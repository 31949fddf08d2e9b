"""Prints a log for street.json, from 07:00 to 09:00, with an eastbound rush from 07:40 to 08:10."""

# The seconds of each minute at which the rush arrives. It's too early for Church's green.
RUSH = {"Mill": [], "Church": [20, 21, 22, 23, 24], "Park": [30, 31, 32]}

for minute in range(7 * 60, 9 * 60 + 1):
    lines = []
    for junction, rush in RUSH.items():
        for direction in ["East", "West"]:
            for second, color in [(0, "red"), (30, "green"), (57, "amber")]:
                lines.append((second, f"{junction},{color},{direction}"))

            is_rush = direction == "East" and 7 * 60 + 40 <= minute < 8 * 60 + 10
            for second in [43] + (rush if is_rush else []):
                lines.append((second, f"{junction},on,{direction},1"))
                lines.append((second + 0.3, f"{junction},off,{direction},1"))

    for second, event in sorted(lines):
        if minute < 9 * 60 or second == 0:
            print(f"2027-01-08T{minute // 60:02}:{minute % 60:02}:{second:06.3f}Z,{event}")
