import test_tabs { BrowserTab, becomes_true, css, wait }
import ./helpers {
  Twins, best_line, choose_level, has_card, hold_space, is_lit, open_game, open_hearth, open_twins,
  places, play_pulses, score_line, shrink, stars_on_tabs, sweep,
}
import ./levels { Level }
import ./routine { Routine }

with test_tabs

// Stars

test "a messy round earns less, and leaves a better one standing" {
  set_time_limit(120s)
  tab = open_game()
  tab.store(:local, "progress", `{"best":{"first_ash":3}}`)
  wait(1s)
  hold_space(tab, 300ms)
  wait(5700ms)
  sweep(tab, 3)
  expect tab.texts(css(".results .earned strong")) == ["Sorted"]
  expect tab.is_visible("The hearth is swept")
  tab.press("escape")
  wait(2s)
  expect tab.count(css(".results")) == 0 and stars_on_tabs(tab)[0] == 3
}

// Clears the sixth hearth in five swings, each of which takes four seconds.
fn sweep_two_stops(tab: BrowserTab) {
  for _ in 0..3 {
    play_pulses(tab, [(1400ms, 1s), (500ms, 300ms), (4100ms, 300ms)])
    wait(400ms)
  }
}

test "at par and one swing over, the card's stars are saved, and for that hearth alone" {
  set_time_limit(120s)
  (swings, stars, listed, heading) = each(
    (9, 3, "Sorted Clean Swift", "A master ash puller"),
    (10, 2, "Sorted Clean", "Neatly done"),
  )

  tab = open_game()
  shrink(tab)
  choose_level(tab, 6)

  // An early tap starts the count, and the sweep begins after six swings.
  wait(4s * (11 - swings) + 100ms)
  hold_space(tab, 100ms)
  wait(4s * (swings - 5) - 200ms)

  // Meanwhile another tab earns stars, which this one doesn't hear of and mustn't overwrite.
  tab.store(:local, "progress", `{"best":{"heavy_gold":2,"two_stops":1}}`, is_heard: false)
  sweep_two_stops(tab)

  expect tab.texts(css(".results small"))[2] == "{swings} swings. Par is 9."
  expect tab.texts(css(".results .earned strong")).join(" ") == listed
  expect tab.is_visible(heading)
  expect tab.stored(:local, "progress") == `{"best":{"heavy_gold":2,"two_stops":` + "{stars}}}"
  tab.reload()
  expect stars_on_tabs(tab) == [0, 2, 0, 0, 0, stars, 0]
}

test "the page opens at the first hearth if what was saved can't be read" {
  tab = open_game()
  tab.store(:local, "progress", "soot")
  tab.reload()
  expect tab.is_visible("1. First ash") and stars_on_tabs(tab).sum() == 0
}

// Stars are saved under the names of Level's cases, and check doesn't notice if one is renamed.
test "a save from an earlier visit keeps its stars on every hearth" {
  tab = open_game()
  save = `{"best":{"first_ash":3,"heavy_gold":2,"two_heaps":1,"light_touch":3,`
    + `"winnowing":1,"two_stops":3,"quick_arm":2}}`
  tab.store(:local, "progress", save)
  tab.reload()
  expect stars_on_tabs(tab) == [3, 2, 1, 3, 1, 3, 2] and tab.is_visible("1. First ash")
}

test "a saved number of stars that no round could earn counts as none" {
  tab = open_game()
  tab.store(:local, "progress", `{"best":{"first_ash":-1,"heavy_gold":99,"two_heaps":2}}`)
  tab.reload()
  expect tab.is_visible("1. First ash") and stars_on_tabs(tab) == [0, 0, 2, 0, 0, 0, 0]
}

// Bests

// These are rounds on the first hearth and the second, as they're saved.
const four_swings = `{"stars":3,"swings":4,"slips":2,"recording":{"spans":`
  + `[{"from":1080,"to":1440},{"from":2760,"to":3120}]}}`

const five_swings = `{"stars":3,"swings":5,"slips":0,"recording":{"spans":`
  + `[{"from":240,"to":600},{"from":1920,"to":2280},{"from":3600,"to":3960}]}}`

fn says_new_best(tab: BrowserTab) -> Bool {
  expect has_card(tab)
  tab.is_visible("New best")
}

test "a best outlasts a reload, can be watched, and gives way to a quicker round" {
  set_time_limit(120s)
  tab = open_hearth(1)
  shrink(tab)
  expect best_line(tab) == "" and not tab.is_visible("Watch best")
  sweep(tab, 3)
  expect says_new_best(tab) and tab.count(css(".results .earned")) == 3

  tab.reload()
  choose_level(tab, 1)
  expect best_line(tab) == "Best: 6 swings, 5 slips"
  wait(250ms)
  tab.click("Watch best")
  wait(7s)
  expect places(tab) == [30, 5, 31, 54]
  expect becomes_true(14s, () => places(tab)[3] == 120)
  expect score_line(tab) == ["120 / 120", "0", "5", "6 / par 6"]
  expect not becomes_true(3s, () => has_card(tab))

  tab.click("Start over")
  wait(73500ms)
  sweep(tab, 2)
  expect says_new_best(tab) and best_line(tab) == "Best: 4 swings, 2 slips"
}

// Whether the replay that has just begun lets go at this time.
fn lets_go_at(tab: BrowserTab, time: Duration) -> Bool {
  wait(time - 100ms)
  was_lit = is_lit(tab)
  wait(100ms)
  was_lit and not is_lit(tab)
}

test "a tie keeps the older best, and each round has its own replay" {
  set_time_limit(120s)
  tab = open_hearth(2)
  shrink(tab)
  for (press, is_new, swings) in [(2s, true, 6), (1500ms, true, 5), (1700ms, false, 5)] {
    if has_card(tab) { tab.click("Try again") }
    sweep(tab, 3, press: press)
    expect says_new_best(tab) == is_new and score_line(tab)[3] == "{swings} / par 7"
    expect best_line(tab) == "Best: {swings} swings, 0 slips"
  }

  tab.click("Watch")
  expect lets_go_at(tab, 2700ms)
  tab.click("Watch best")
  expect lets_go_at(tab, 2500ms)
}

test "old stars come with no best, and a round of 60 swings sets one where 61 doesn't" {
  set_time_limit(240s)
  (first_sweep, swings, dropped, line) =
    each((193500ms, 61, 40, ""), (197s, 60, 37, "Best: 60 swings, 37 slips"))

  tab = open_hearth(1)
  shrink(tab)
  tab.store(:local, "progress", `{"best":{"first_ash":3}}`)
  expect stars_on_tabs(tab)[0] == 3 and not tab.is_visible("Watch best")
  wait(1s)
  hold_space(tab, 300ms)
  wait(first_sweep - 2300ms)
  for _ in 0..4 {
    if not has_card(tab) { sweep(tab, 1) }
  }

  expect score_line(tab) == ["120 / 120", "0", "{dropped}", "{swings} / par 6"]
  expect tab.count(css(".results .earned")) == 1 and stars_on_tabs(tab)[0] == 3
  expect best_line(tab) == line and says_new_best(tab) == (swings == 60)
}

test "a better round from another tab is kept, whether or not this one heard of it" {
  set_time_limit(120s)
  tab = open_hearth(1)
  shrink(tab)
  sweep(tab, 1)
  tab.store(:local, "best/first_ash", four_swings, is_heard: each(true, false))
  sweep(tab, 2)
  expect not says_new_best(tab) and best_line(tab) == "Best: 4 swings, 2 slips"
  expect tab.stored(:local, "best/first_ash") == four_swings
}

test "a best that can't be read counts as none, and harms nothing else that's saved" {
  set_time_limit(120s)
  tab = open_hearth(1)
  shrink(tab)
  tab.store(:local, "progress", `{"best":{"heavy_gold":3}}`)
  tab.store(:local, "best/heavy_gold", five_swings)
  tab.store(:local, "best/first_ash", each("soot", five_swings))
  expect best_line(tab) == "" and not tab.is_visible("Watch best")
  sweep(tab, 3)
  expect says_new_best(tab)

  tab.reload()
  expect stars_on_tabs(tab) == [3, 3, 0, 0, 0, 0, 0]
  for i, line in ["Best: 6 swings, 5 slips", "Best: 5 swings, 0 slips", "", "", "", "", ""] {
    choose_level(tab, i + 1)
    expect best_line(tab) == line
  }
}

test "if the browser's storage is full, a best lasts for the visit" {
  set_time_limit(120s)
  tab = open_hearth(1)
  shrink(tab)
  tab.set_storage_full(true)
  sweep(tab, 3)
  expect says_new_best(tab) and best_line(tab) == "Best: 6 swings, 5 slips"
}

fn copy_demonstration(edit twins: Twins, routine: Routine) {
  while not twins.round.is_finished() {
    is_heating = routine.is_pressing(twins.round.world)
    var ahead = copy twins.round.world, frames = 0
    while routine.is_pressing(ahead) == is_heating {
      for _ in 0..24 { ahead.tick(is_heating) }
      frames += 1
    }

    twins.run(is_heating, 100ms * frames)
  }
}

test "each hearth's best is saved under its own name, and no other's" {
  set_time_limit(120s)
  level = each(Level.all)
  var twins = open_twins(level)
  shrink(twins.tab)
  copy_demonstration(edit twins, level.design().demonstration())
  expect best_line(twins.tab).starts_with("Best: {twins.round.swings} swings")
  keys = twins.tab.stored_keys(:local).filter(key => key.starts_with("best/"))
  expect keys == ["best/{level.name}"]
}
