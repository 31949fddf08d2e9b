import ./entry { Entry }
import ./samples {
  Traffic, at_second, between, even_half_hour, even_street, street_of, time_at, vehicle,
}
import ./screens {
  app_of, app_of_text, down, frame_after, grown, grown_by_text, left, right, screen_after, up,
}
import ./view
import ./street { Direction, Street }

fn even_app(traffic: Traffic = Traffic {}, take layout: Street = even_street()) -> App {
  app_of(even_half_hour(traffic), layout)
}

fn mill_held() -> Street {
  var layout = even_street()
  layout.junctions[0].held = true
  layout
}

// Returns the lines below the table's titles, as far as the first that's blank.
fn page_after(take start: App, keys: Str) -> List<Text> {
  lines = screen_after(start, keys).lines()[2..].map(line => "{line}")
  lines.first_items(lines.find("") else lines.size)
}

const mill_moves: List<Text> = [
  "Mill 100% → 100% 100% → 100% step 1: 10 s later, +300/h so far",
  "Church 0% → 100% 100% → 100% stays",
  "Park 100% → 100% 100% → 100% stays",
  "plan: +300/h on green, moving 1 junction",
]

const the_others_move: List<Text> = [
  "Mill 100% → 100% 100% → 100% held",
  "Church 0% → 100% 100% → 100% step 1: 10 s earlier, +120/h so far",
  "Park 100% → 100% 100% → 100% step 2: 10 s earlier, +300/h so far",
  "plan: +300/h on green, moving 2 junctions",
]

test "p opens the plan in place of the table and the plots, and p or Esc goes back" {
  before = screen_after(even_app())
  expect before.contains("Mill 60 s 100% 100% 10 s later, +300/h on green")
  expect before.contains("Church 60 s 0% 100% 10 s earlier, +120/h on green")
  expect before.contains("Park 60 s 100% 100% leave as it is") and before.contains("p plan")

  expect page_after(even_app(), "p") == mill_moves
  expect not screen_after(even_app(), "p").contains("cycles count")
  expect screen_after(even_app(), each("pp", "p\x1b", "\x1b")) == before
}

test "the key lines and the help explain the plan, and fit the screen" {
  expect screen_after(App.for_demo()).contains("s suggested a apply p plan [ ] time ? help q quit")
  expect screen_after(App.for_demo(), "p")
    .contains("h hold or free a apply p back [ ] time ? help q quit")
  expect screen_after(even_app(), "p").contains("↑↓ junction h hold or free p back")

  help = screen_after(even_app(), each("?", "p?"))
  expect help.contains("Each row is a cycle") and help.contains("a loss.")
  expect help.contains("p open the plan") and help.contains("h in the plan, hold")
  expect help.contains("w look at 15, 30 or 60 minutes")
}

test "Esc closes the help before it closes the plan" {
  expect page_after(even_app(), "p?\x1b") == mill_moves
}

test "a junction that the street's file holds changes the plan, and not the table" {
  expect page_after(even_app(layout: mill_held()), "p") == the_others_move
  expect screen_after(even_app(layout: mill_held())) == screen_after(even_app())
}

test "h holds the chosen junction, or frees it" {
  expect page_after(even_app(), "ph") == the_others_move
  expect page_after(even_app(), "ph{down}{down}h") == [
    "Mill 100% → 100% 100% → 100% held",
    "Church 0% → 100% 100% → 100% step 1: 10 s earlier, +120/h so far",
    "Park 100% → 0% 100% → 100% held",
    "plan: +120/h on green, moving 1 junction",
  ]

  hold_all = "ph{down}h{down}h"
  expect page_after(even_app(), hold_all)[3] == "no plan"
  expect page_after(even_app(), "{hold_all}h{up}h{up}h") == mill_moves
  expect page_after(even_app(layout: mill_held()), "ph") == mill_moves
}

test "holds change only the plan, and h works only on its rows" {
  expect screen_after(even_app(), "ph{down}h{down}h{up}{up}p") == screen_after(even_app())
  expect page_after(even_app(), "hp") == mill_moves

  var state = app_of_text("", even_street()), session = ui.Session.new((80, 24))
  session.send_keys("ph")
  _ = session.render((edit provider) => with ui.View = edit provider { view.show(edit state) })
  expect state.page is :plan(_) and not state.held.has(true)
}

test "a held junction says so, even if it has no advice" {
  expect page_after(even_app(), "ph\{")[0] == "Mill - → - - → - held"
}

test "a hold outlasts the page, the period and the log" {
  expect page_after(even_app(), "phpw[p") == the_others_move

  var state = even_app()
  state.toggle_plan()
  state.toggle_hold()
  state.receive(:replaced)
  expect screen_after(state).contains("no plan")
  state = grown(state, even_half_hour())
  expect page_after(state, "") == the_others_move
}

test "a step that loses vehicles says so" {
  state =
    even_app(Traffic { church_east: [12, 13, 14, 15, 16], park_east: [43], mill_west: [30, 56] })
  expect screen_after(state).count("leave as it is") == 3
  expect page_after(state, "p") == [
    "Mill 100% → 100% 100% → 50% step 1: 5 s later, -60/h so far",
    "Church 0% → 100% 100% → 100% step 2: 13 s earlier, +240/h so far",
    "Park 100% → 100% 100% → 100% stays",
    "plan: +240/h on green, moving 2 junctions",
  ]
}

test "a small gain is the table's own suggestion, or is left as it is" {
  traffic = Traffic { church_east: [20] }
  expect page_after(even_app(traffic), "p")[0].ends_with("step 1: 10 s later, +60/h so far")
  expect page_after(even_app(traffic, mill_held()), "p")[3] == "plan: leave as it is"
}

test "a junction with no advice gives the table's reason, and doesn't move" {
  (layout, mill, total) = each(
    (even_street(), mill_moves[0], mill_moves[3]),
    (mill_held(), the_others_move[0], "no plan"),
  )
  var listed = layout
  listed.junctions[2].onward_detectors = ["1", "2"]
  page = page_after(even_app(layout: listed), "p")
  expect page[0] == mill and page[3] == total
  expect page[1..3].all(row => row.ends_with("% detector out: Park East 2"))
}

test "a pause keeps the plan while the log moves on" {
  var state = even_app(layout: mill_held())
  state.toggle_plan()
  state.toggle_pause()
  state = grown(state, [at_second(time_at(8, 30, 10), 1, :timing_change)])
  expect page_after(state, "") == the_others_move
  expect page_after(state, " ")[3] == "no plan"
}

test "the open plan lapses with the table's advice, and a pause shows what it was" {
  var state = even_app()
  state.toggle_plan()
  cars = List.filled_by(11, minute => vehicle(time_at(8, 30, 43) + 60 * minute, 0, :onward))
  state = grown(state, cars.join([]))
  page = page_after(state, "")
  expect page[..3].all(row => row.ends_with("% out of date since 08:30")) and page[3] == "no plan"
  expect page_after(state, " ") == mill_moves
}

test "the plan follows the period" {
  expect page_after(even_app(), "p\{")[0] == "Mill - → - - → - too little data: Mill East"
  expect page_after(even_app(), "p\{\}") == mill_moves
}

test "there's no plan until the log has a line" {
  expect screen_after(app_of_text(""), "p").contains("Waiting for the log's first lines.\nno plan")
}

test "both pages choose the same junction" {
  expect ui.highlighted_text(frame_after(even_app(), "{down}p")).contains("Church")
  expect ui.highlighted_text(frame_after(even_app(), "{down}p{down}")).contains("Park")
  expect screen_after(even_app(), "p{down}{down}p{up}") == screen_after(even_app(), down)
}

test "the keys that try a shift do nothing on the plan" {
  key = each(left, right, "s")
  expect page_after(even_app(), "p{key}") == mill_moves
  expect screen_after(even_app(), "{left}p{key}p") == screen_after(even_app(), left)
}

test "a makes all of the plan's shifts in the demo, and does nothing to a real street" {
  before = page_after(App.for_demo(), "p")
  expect before[1].ends_with("step 1: 12 s earlier, +528/h so far")
  expect before[3].ends_with("step 2: 5 s later, +623/h so far")
  expect screen_after(App.for_demo(), "pap{down}")
    == screen_after(App.for_demo(), "{down}a{down}{down}a{up}{up}")
  expect page_after(App.for_demo(), "pa")[4] == "plan: leave as it is"
  expect page_after(even_app(), "pa") == mill_moves
}

test "a leaves a held junction alone, and still held" {
  hold_park = "p{down.repeat(3)}h"
  expect page_after(App.for_demo(), hold_park)[2].ends_with("step 2: 3 s earlier, +621/h so far")
  expect page_after(App.for_demo(), "{hold_park}a")[3].ends_with("held")

  // The table's own shifts are Church Road's suggestion, and then 3 s earlier at Market Square.
  expect screen_after(App.for_demo(), "{hold_park}ap")
    == screen_after(App.for_demo(), "{down}a{down}{left.repeat(3)}a{down}")
}

// Forty junctions with long names. Going East, each has five vehicles that are up to 10 s early.
fn long_street() -> App {
  layout = street_of(List.filled_by(40, i => "No. {i + 1} Long Name Road"))
  church = between(even_half_hour(), 0, time_at(8, 10, 30)).filter(line => line.junction == 1)
  entries = church.flat_map(line => List.filled_by(40, junction => Entry { ..line, junction }))
  grown_by_text(app_of(entries, layout), "nonsense\n")
}

test "a long street scrolls between the heading and the total, with no step cut short" {
  (keys, chosen) =
    each(("p", "No. 1 "), ("p" + down.repeat(39), "No. 40 "), (down.repeat(39) + "p", "No. 40 "))
  frame = frame_after(long_street(), keys)
  lines = frame.text().lines()
  expect ui.highlighted_text(frame).contains(chosen)
  expect lines[0].ends_with("30 min to 2027-01-08 08:10:30  live")
  expect lines[2..20].all(row => row.contains("/h so far") or row.contains("stays"))
  expect lines[20].starts_with("plan: +11340/h on green")
    and lines[21] == "chosen: {chosen}Long Name Road"
    and lines[22].starts_with("1 line skipped")
}

test "the table comes back with the junction that was chosen on the plan in view" {
  frame = frame_after(long_street(), "p{down.repeat(39)}p")
  expect ui.highlighted_text(frame).contains("No. 40 ")
}

type Cells = Int where 0 <= it <= 130

test "the plan can be drawn on a screen of any size" (columns: Cells, rows: Cells) {
  expect frame_after(even_app(), "p{down}", (columns, rows)) succeeds
}
