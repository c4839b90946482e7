// What the page tests share: ways to open the page, to play it, and to read it back.
//
// The figures here, such as the arcs' radii, are written out and not imported, so that a slip in
// the program's own figures fails a test.
import json
import math { pi }
import random
import test_tabs { BrowserTab, TestColor, becomes_true, css, open_blank_tab, wait }
import ./attempt { Attempt }
import ./best { Best }
import ./levels { Level }
import ./round { Round }

// Opening the page

// Stet's look makes controls larger on a touch screen.
pub type Device = mouse | touch

// The page as a visitor finds it, with nothing pressed yet. The round's clock waits for the first
// frame, so it's a little behind the test's. If a test counts on exact times, use `open_hearth`.
pub fn open_game(device: Device = :mouse) -> BrowserTab {
  tab = open_blank_tab()
  if device == :touch { tab.add_touch_screen() }
  tab.visit("/")

  // Ten frames a second keeps the tests quick, and the toy runs at the same speed.
  tab.set_frame_rate(10)
  tab
}

// A round on this hearth whose time is in step with the test's, so that the same waits and presses
// give the same figures as in the rules. That takes starting over once the clock is running.
pub fn open_hearth(number: Int, device: Device = :mouse) -> BrowserTab {
  tab = open_game(device: device)
  choose_level(tab, number)
  wait(250ms)
  tab.press("r")
  tab
}

// A small picture is quicker to paint, which matters in a long round.
pub fn shrink(tab: BrowserTab) { tab.resize(320, 600) }

// A side of a window. Short lengths are likelier, since that's where the layouts change.
pub fn draw_length(edit rng: random.Rng, least: Int) -> Int {
  rng.between(least, rng.between(least, 1500))
}

// Saves a best for every hearth, as if the player had copied its demonstration.
pub fn save_bests(tab: BrowserTab) {
  for level in Level.all {
    design = level.design()
    var attempt = Attempt(design.setup, :person)
    while not attempt.round.is_finished() {
      attempt.tick(design.demonstration().is_pressing(attempt.round.world))
    }

    tab.store(:local, "best/{level.name}", json.encode(Best.set_by(attempt, design.par)))
  }
}

// Playing

pub fn choose_level(tab: BrowserTab, number: Int) {
  tab.click(css("[role=tab]:nth-child({number})"))
}

pub fn hold_space(tab: BrowserTab, time: Duration) {
  tab.key_down("space")
  wait(time)
  tab.key_up("space")
}

// Each pulse is a time to wait, and then a time to hold Space.
pub fn play_pulses(tab: BrowserTab, pulses: [(Duration, Duration)]) {
  for (pause, press) in pulses {
    wait(pause)
    hold_space(tab, press)
  }
}

// Carries a load to the right on each trip, which takes seven seconds.
pub fn sweep(tab: BrowserTab, trips: Int, press: Duration = 1500ms) {
  for _ in 0..trips {
    play_pulses(tab, [(1s, press)])
    wait(6s - press)
  }
}

// Sweeps the first hearth, and stops as the last speck lands, which is on the last of these trips.
pub fn land_last_speck(tab: BrowserTab, trips: Int = 3) {
  sweep(tab, trips - 1)
  play_pulses(tab, [(1s, 1500ms)])
  expect becomes_true(5s, () => places(tab)[3] == 120)
}

// Clears the second hearth, after going back once.
pub fn sweep_as_practice(tab: BrowserTab) {
  sweep(tab, 1)
  for key in ["b", "p"] { tab.press(key) }
  wait(3500ms)
  sweep(tab, 3)
}

pub type Presser = finger | mouse | key(Text)

pub const pressers: List<Presser> = [:finger, :mouse, :key("space"), :key("enter")]

// A finger or the mouse presses this point of the target. A key goes to whatever has the focus.
pub fn Presser.press(self, tab: BrowserTab, target: Str, x: F64 = 20.0, y: F64 = 15.0) {
  match self {
    :finger => tab.finger_down(target, x, y)
    :mouse => {
      tab.point_at(target, x, y)
      tab.pointer_down()
    }
    :key(name) => tab.key_down(name)
  }
}

pub fn Presser.release(self, tab: BrowserTab) {
  match self {
    :finger => tab.finger_up()
    :mouse => tab.pointer_up()
    :key(name) => tab.key_up(name)
  }
}

// The page, beside a Round that gets the same presses and so says what the page should show.
pub data Twins { tab: BrowserTab, round: Round }

pub fn open_twins(level: Level) -> Twins {
  Twins { tab: open_hearth(level.number()), round: Round(level.design().setup) }
}

// The time has to be a whole number of frames, which are 24 ticks each.
pub fn Twins.run(edit self, is_heating: Bool, time: Duration) {
  require time.ms() % 100 == 0

  if is_heating { hold_space(@tab, time) } else { wait(time) }
  for _ in 0..24 * time.ms() / 100 { @round.tick(is_heating) }
}

// Reading the words and figures

// The specks on the hearth, in the air, on the crystal and in the dishes.
pub fn places(tab: BrowserTab) -> List<Int> {
  tab.texts(css(".places dd")).filter_map(text => text.to_int())
}

// The figures for sorted, wrong dish, dropped and swings.
pub fn score_line(tab: BrowserTab) -> List<Text> { tab.texts(css(".score dd")) }

pub fn caption(tab: BrowserTab) -> Text { tab.texts(css(".caption")).join("") }

pub fn best_line(tab: BrowserTab) -> Text { tab.texts(css(".best strong")).join("") }

pub fn stars_on_tabs(tab: BrowserTab) -> List<Int> {
  List.filled_by(7, i => tab.count(css("[role=tab]:nth-child({i + 1}) .earned")))
}

pub fn has_card(tab: BrowserTab) -> Bool { tab.count(css(".results")) == 1 }

pub fn is_lit(tab: BrowserTab) -> Bool { tab.count(css("#heat.lit")) == 1 }

// Whether the heat is on, once the shortest press has had time to end.
pub fn stays_lit(tab: BrowserTab) -> Bool {
  wait(300ms)
  is_lit(tab)
}

// Reading the picture

// Measuring the picture takes a call to the browser, so a test that reads many points keeps this.
pub data Picture { tab: BrowserTab, scale: F64 }

pub fn Picture.new(tab: BrowserTab) -> Picture {
  Picture { tab, scale: tab.bounding_box(css("#scene")).width / 900.0 }
}

// The color at a point that's given in the scene's own units.
pub fn Picture.color(self, x: F64, y: F64) -> TestColor {
  @tab.color_at(css("#scene"), (x + 450.0) * @scale, y * @scale)
}

pub fn scene_color(tab: BrowserTab, x: F64, y: F64) -> TestColor { Picture(tab).color(x, y) }

pub fn is_ash_gray(color: TestColor) -> Bool {
  color.a == 255 and 130 < color.b < color.g < color.r < color.b + 14
}

// The color of the arc that the arm passes in this tenth of a second, counted from the round's
// start. `off_center` is how far outside the middle of the arc's line to look.
pub fn Picture.arc_color(self, tenth: Int, tenths_per_swing: Int, off_center: F64) -> TestColor {
  radius = off_center + if tenth / tenths_per_swing % 2 == 0 { 402.0 } else { 434.0 }
  angle = -0.715 * (pi * (F64(tenth) + 0.5) / F64(tenths_per_swing)).cos()
  @color(radius * angle.sin(), 44.0 + radius * angle.cos())
}

// Follows the rightward arc and then the leftward, in a swing of 3.5 seconds. Each tenth of a
// second gets a "#" if the color there passes the check.
pub fn read_arcs(
  tab: BrowserTab,
  off_center: F64,
  is_marked: fn(TestColor) -> Bool,
) -> (Text, Text) {
  picture = Picture(tab)
  var trip = ""
  for tenth in 0..70 {
    trip.add(if is_marked(picture.arc_color(tenth, 35, off_center)) { "#" } else { "." })
  }

  (trip[..35], trip[35..])
}

pub fn lit_arcs(tab: BrowserTab) -> (Text, Text) {
  read_arcs(tab, 0.0, color => color.r > 200 and 110 < color.g < 160 and color.b < 120)
}

pub const unlit = "..................................."
