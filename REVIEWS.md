# Reviews

## 2027-01-08, of commit 562180a
One bug was found, in the deadlines.

### Bug: a plug of cold water that passes through several runs gets a late deadline
**Input.** A pump pushes 3 m of 5 °C water through 120 m of pipe at 60 °C, and leaves it in the
middle of the last run, `r123`. The script's argument is how many runs the 120 m is written as.

```python
import json, sys
n = int(sys.argv[1])
cuts = [0, 3] + [3 + 120 * (i + 1) // n for i in range(n)] + [223]
print(json.dumps({
  "weather": [{"from_hour": 0, "air_c": -35, "wind_m_per_s": 10}],
  "points": [{"name": f"p{m}", "height_m": (223 - m) / 100} for m in cuts],
  "runs": [{"name": f"r{a}", "from": f"p{a}", "to": f"p{b}", "length_m": b - a,
            "bore_mm": 20, "wall_mm": 3, "material": "polyethylene", "insulation_mm": 50,
            "water_c": 60 if a else 5} for a, b in zip(cuts, cuts[1:])],
  "flows": [{"name": "pump", "through": [f"r{a}" for a in cuts[:-1]],
             "litres_per_minute": 18, "supply_c": 60, "stops_after_minutes": 4}],
  "valves": [{"name": "drain", "at": "p223", "work_minutes": 10, "litres_per_minute": 5}],
  "walks": [], "technician": {"at": "p223", "ready_after_minutes": 105}}))
```

    python3 plug.py 12 | tmp/main -

**The right answer.** `r123` blocks at 1:51, the draining would finish at 2:10, and so nothing is
saved, with exit code 1. NOTES.md says that water doesn't mix as it flows, and README.md that a
short plug of cold water keeps its own deadline. The program itself gives 1:51 for the same pipe
with the argument 1, and for all 14 runs filled with 5 °C water. README's warnings don't cover it:
the plug is over three steps' flow, it stops 40 m from the nearest end, and there's no loop.

**What the program did.** It has `r123` block at 2:51, an hour late. It prints a round with 0:41 to
spare and "Saved 14 of the 14 runs", and exits with 0. The card says the same.

| Runs in the 120 m | 1 | 3 | 6 | 10 | 12 | 20 | 24 |
|-|-|-|-|-|-|-|-|
| `r123` blocks at | 1:51 | 1:51 | 1:57 | 1:53 | **2:51** | 1:53 | **3:20** |

Milder cases are late too. With 2 °C water in 20 °C, 12 runs give 1:58 for 1:35. With a plug of 5 m,
12 runs give 2:07 and 24 give 2:29, for 1:51.

### For the owner to decide
README.md or NOTES.md allows each of these, but each could cost a pipe.

1. **A stop can doom a main just past the look-ahead, with exit code 0.** Take ring.json's lab spur
   and dip drain. Put a 60 m main below the dip (150 mm bore, 150 mm of insulation) with a valve of
   its own, and have the pump feed it at 10 °C for good. Left on, it's open after a year. The round
   stops the pump to save the spur, and leaves the main full, to block at 79:53. The card says `Not
   saved: main.` and "Saved 1 of the 1", but not that the stop is the cause. `--hours 200` saves
   both. Should a round drain, or warn of, a run that its own stop leaves freezing?
2. **An uneven loop is far later than README's "7 minutes at 1 m/s and 45 at 5 m/s".** Take two 5 m
   runs of the pipe above, at 5 and 60 °C, in a loop that stops after 20 minutes. The cold water's
   deadline is 1:51. The program gives 2:30 at 0.5 m/s, and 3:40 at 1 m/s. README's remedy works,
   but its figures make it seem needless.
3. **A round can open a valve on a pump that's still running.** Give ring.json's flow 1 litre a
   minute, `"supply_c": 1` and its switch at `lab`. The card says to open dip drain once `up` has
   25% ice, and `Leave pump switched on.` It calls `out` saved, though that lies between the supply
   and the valve. Nothing printed says that the supply is taken to be shut off.
4. **"To spare" doesn't cover a stop's timing, and neither report nor card says so.** In 10 of 772
   made-up rounds with stops, making them a minute early or late lost a run that had over 15 minutes
   to spare. In one, 3:50 to spare became 1:08 too late.
5. **The card doesn't say when the search was cut short,** as the ticket asked. That happened with
   as few as 18 valves and no switches.
6. **README's other late cases are still there.** A 10 cm pocket at 10 °C in water at 60 °C got 3:07
   for 1:34. A minute's hot feed gave 3:24 in a run of 29.5 m, and 1:17 in one of 30 m. Hot bare
   pipe got 4:10 in a dead calm, and 2:20 with README's remedy. A missed blockage before a melt
   didn't show.

### Tried, and found right
- 6,000 small stations against a separate brute force that took only the deadlines from the program:
  the jobs' times, the unsaved names, the exit code, and the fewest lost runs and stops. They had
  level pipe, loops, walks and work of no minutes, and up to five valves and three switches.
- 1,500 stations with their lists shuffled, and 4,000 with values at the ends of their ranges. None
  panicked.
- 3,000 stations, many in changing weather, with each run cut in two. In 14 a deadline moved by over
  5 minutes, and by 17 at most, which is about what README admits.
- Malformed, doubled, cut-short and UTF-16 files, repeated keys, odd names, wrong times for
  `--card`, a card that spans a year, and output that's full or closed.
- Speed, with four running at once: 80 ring mains of 30 runs, 12 valves and 3 switches took up to
  39 s. Two pumps on a kilometre of pipe with four valves took 82 s, as README warns.

## 2027-01-08, a second review, of commit 96c6d9c
One more bug was found. The code hasn't changed since the review above, so that one's is still open.

### Bug: a run is called saved though the round's own draining chills it and blocks it first
**Input.** Two stations with no flows, in which a cold `main` empties through a warm `tail`.
- `down` has one valve, below both runs. The main's 200 litres at 1 °C run out through the tail.
- `dip` has the tail rising out of a dip. The first job drains a spur at the tail's top. That also
  spills 88 litres of the main's 2 °C water through the tail, which holds 3 and is left full of it.

```python
import json, sys
def run(name, a, b, metres, bore, insulation, celsius, *fittings):
  return {"name": name, "from": a, "to": b, "length_m": metres, "bore_mm": bore, "wall_mm": 3,
          "material": "polyethylene", "insulation_mm": insulation, "water_c": celsius,
          "fittings": fittings}
def valve(at, work, rate):
  return {"name": f"{at} drain", "at": at, "work_minutes": work, "litres_per_minute": rate}
if sys.argv[1] == "down":
  union = {"name": "union", "at_m": 2, "length_m": 0.2, "insulation_mm": 10}
  heights, valves, minutes = dict(tank=5, mid=1, end=0), [valve("end", 0, 3)], 67
  runs = [run("main", "tank", "mid", 40, 80, 60, 1), run("tail", "mid", "end", 5, 20, 25, 40, union)]
else:
  heights, minutes = dict(tank=4, mid=0, end=3, lab=5), 25
  valves = [valve("end", 15, 10), valve("mid", 90, 20)]
  runs = [run("main", "tank", "mid", 180, 50, 60, 2), run("tail", "mid", "end", 10, 20, 50, 25),
          run("spur", "end", "lab", 10, 20, 20, 5)]
flow = {"name": "draining", "through": ["main", "tail"], "supply_c": runs[0]["water_c"],
        "litres_per_minute": valves[0]["litres_per_minute"], "stops_after_minutes": minutes}
print(json.dumps({
  "weather": [{"from_hour": 0, "air_c": -35, "wind_m_per_s": 10}],
  "points": [{"name": name, "height_m": height} for name, height in heights.items()],
  "runs": runs, "valves": valves, "flows": [flow] if "flow" in sys.argv else [],
  "walks": [{"from": "end", "to": "mid", "minutes": 10}],
  "technician": {"at": "end", "ready_after_minutes": 0}}))
```

    python3 moved.py down | tmp/main -
    python3 moved.py dip | tmp/main -

**The right answer.** The tail blocks before its draining finishes, so by SPEC.md and NOTES.md's
rule 1 it isn't saved, and the exit code is 1. In `down` the main is lost too, by rule 3. The right
deadlines below are the program's own when the same moving water is written as a flow (`moved.py
down flow`), and a separate model agrees. The jobs' times already count that water as passing
through the tail, and neither README.md nor NOTES.md says that the deadlines leave it out.

**What the program did.** It gave the tail the deadline of its first, warm water. It printed "Not
saved: none", and exited with 0.

| Station | Tail blocks at | Its draining finishes at | Printed deadline | Printed "Saved" | Right |
|-|-|-|-|-|-|
| `down` | 0:48 | 1:08 | **1:35** | **2 of the 2** | 0 |
| `dip` | 1:53 | 2:23 | **3:17** | **3 of the 3** | 2, in that round |

### For the owner to decide
1. **Waiting twice for a lost run's water gives up a run that's easy to save.** NOTES.md allows it.
   Take a 500-litre main and a spur above one valve, with a 3-litre tail from there down to a second
   valve, of 5 litres a minute. The jobs finish at 0:41 and 0:52, and the tail blocks at 1:33. Now
   put a bare flange at the main's top, so that it's lost. The first job still waits until 0:41 for
   the main's water, but the second is dropped, since it would wait for the same 500 litres again.
   The tail is left to freeze. Should water that one job has let out count again at the next?
2. **A long `--hours`, which README advises after a stop, is slow with a flow that never blocks.**
   With four running at once, a year took 131 s for two pumps on 240 m with four valves (1 s for 72
   hours), and 175 s for a kilometre's loop with no switch.

### Tried, and found right
- Deadlines, against a separately written model with the same heat laws and 10 cm parcels of water.
  The 1,200 stations had lines, loops, joining flows, fittings, thaws and ice limits of 5 to 90%. Of
  3,597 runs, 7 were over two minutes late. Three were by 4 at most. The other four, by 11 to 115,
  were in unevenly warm loops, as in item 2 of the first review. 50 were over three minutes early,
  the worst by four hours, where a trickle had moved less water than that model can follow.
- 20,000 small stations with no flows, against brute force. The round always saved the most runs,
  and "This isn't deadline order, which would save fewer runs" was true all 86 times.
- Searches that are cut short, against the known best where walks take no time. With 20 or 30 valves
  they still found it. They were up to 2 runs short with 60 or 100, and 7 with 300, and said that
  another order may save more.
- Size: 2,000 runs in a line, 1,500 valves, a loop of 200 runs listed backwards, and a year of
  ten-minute weather each took at most 3.1 s and 161 MB.
- 20 stations with a switch and five valves saved as many runs at 72, 720 and 8,760 hours.
- A station through a link or a slow pipe, or with a byte-order mark or an exponent. A folder, two
  files, the report piped back in, a null and too many decimals were all refused.
