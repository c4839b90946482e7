import test_tabs { BrowserTab, becomes_true, css, wait }
import ./helpers {
  best_line, choose_level, hold_space, lit_arcs, open_hearth, places, score_line, shrink, stays_lit,
  sweep, unlit,
}
import ./levels { Level }
import ./paint/scene { scene_width }
import ./world { Setup, World }

test "raking moves every speck by a twentieth of the picture, and keeps the heaps' shape" {
  setup = each(Level.all).design().setup
  (rake, side) = each((Rake.left, -1.0), (Rake.right, 1.0))
  (usual, raked) = (World(setup).specks, World(setup.raked(rake)).specks)
  expect raked.size == usual.size
  for i, speck in raked {
    expect (speck.kind, speck.weight, speck.spot) == (usual[i].kind, usual[i].weight, usual[i].spot)
    expect speck.position.x == usual[i].position.x + side * scene_width / 20.0
  }
}

test "a dropped speck slides until it's no further from the middle than it lay after raking" {
  start = World(Setup { ..Level.first_ash.design().setup, dishes: [], rake: each(Rake.all) })
  var world = copy start, landings = Map<Int, F64>()

  // The heat stays on, so the load falls as the charge leaks away, and isn't lifted again.
  for tick in 0..4000 {
    world.tick(tick >= 400)
    for i, speck in world.specks {
      if speck.was_dropped and not landings.has(i) { landings[i] = speck.position.x }
    }
  }

  expect landings.count((i, x) => x.abs() > start.specks[i].position.x.abs()) > 20
  for i, landing in landings {
    expected = min(landing.abs(), start.specks[i].position.x.abs())

    // It slides in steps of just under half a unit.
    expect expected - 0.5 < world.specks[i].position.x.abs() <= expected
  }
}

fn label(tab: BrowserTab) -> Text { tab.texts(css(".stage .raked")).join("") }

test "Rake moves the heaps to the left, to the right and back" with test_tabs {
  set_time_limit(120s)
  tab = open_hearth(1)
  for (words, lifted) in [("", 9), ("Raked left", 0), ("Raked right", 42), ("", 9)] {
    wait(2s)
    hold_space(tab, 500ms)
    expect label(tab) == words and places(tab) == [120 - lifted, 0, lifted, 0]
    tab.click("Rake")
  }
}

test "K does all that starting over does, and starting over leaves the heaps raked" with test_tabs {
  set_time_limit(120s)
  tab = open_hearth(2)
  sweep(tab, 1)
  tab.press("p")
  expect places(tab) == [46, 0, 0, 34] and lit_arcs(tab) != (unlit, unlit)
  tab.press("k")
  expect tab.is_visible("Pause") and places(tab) == [80, 0, 0, 0]
  expect tab.texts(css(".instruments dd"))[..2] == ["20 °C", "0"]
  expect score_line(tab)[3] == "0 / par 7"
  wait(1s)
  expect lit_arcs(tab) == (unlit, unlit)
  hold_space(tab, 1500ms)
  wait(4500ms)
  expect places(tab) == [31, 0, 0, 49]

  tab.click("Start over")
  sweep(tab, 1)
  expect label(tab) == "Raked left" and places(tab) == [31, 0, 0, 49]

  tab.key_down("space")
  tab.press("k")
  expect not stays_lit(tab)
}

test "a raked round earns its stars at the same par, and Try again leaves it raked" with test_tabs {
  set_time_limit(120s)
  tab = open_hearth(2)
  shrink(tab)
  sweep(tab, 3)
  expect tab.count(css(".results .earned")) == 3 and tab.is_visible("5 swings. Par is 7.")
  for button in ["Try again", "Rake", "Rake"] { tab.click(button) }
  sweep(tab, 1)
  expect places(tab) == [49, 0, 0, 31]
  sweep(tab, 3)
  expect tab.count(css(".results .earned")) == 3 and tab.is_visible("7 swings. Par is 7.")
  expect score_line(tab)[1..3] == ["0", "0"] and not tab.is_visible("New best")
  tab.click("Try again")
  expect label(tab) == "Raked right"
}

test "Show me puts the heaps back, and hands them back there" with test_tabs {
  set_time_limit(120s)
  tab = open_hearth(4)
  shrink(tab)
  tab.click("Rake")
  expect label(tab) == "Raked left"
  tab.click("Show me")
  expect label(tab) == ""
  expect becomes_true(40s, () => places(tab)[3] == 120)
  expect score_line(tab) == ["120 / 120", "0", "0", "8 / par 10"]
  wait(3s)
  expect places(tab) == [120, 0, 0, 0] and label(tab) == ""
}

test "choosing another hearth, or a reload, puts the heaps back" with test_tabs {
  tab = open_hearth(1)
  tab.click("Rake")
  for (number, words) in [(1, "Raked left"), (2, ""), (1, "")] {
    choose_level(tab, number)
    expect label(tab) == words
  }

  for _ in 0..2 { tab.click("Rake") }
  tab.reload()
  expect label(tab) == ""
  tab.click("Rake")
  expect label(tab) == "Raked left"
}

test "a replay shows the heaps where they lay, and hands back the player's own" with test_tabs {
  set_time_limit(120s)
  tab = open_hearth(2)
  shrink(tab)
  for _ in 0..2 { tab.click("Rake") }
  sweep(tab, 4)
  expect tab.is_visible("New best")
  tab.click("Watch")
  wait(7s)
  expect label(tab) == "Raked right" and places(tab) == [49, 0, 0, 31]

  tab.reload()
  choose_level(tab, 2)
  expect label(tab) == "" and best_line(tab) == "Best: 7 swings, 0 slips"
  wait(250ms)
  tab.click("Watch best")
  wait(7s)
  expect label(tab) == "Raked right" and places(tab) == [49, 0, 0, 31]
  expect becomes_true(20s, () => places(tab)[3] == 80)
  expect score_line(tab) == ["80 / 80", "0", "0", "7 / par 7"]
  wait(3s)
  expect label(tab) == "" and places(tab) == [80, 0, 0, 0]
}

test "cutting a replay short goes on from the player's own position" with test_tabs {
  set_time_limit(120s)
  tab = open_hearth(2)
  shrink(tab)
  sweep(tab, 3)
  for button in ["Try again", "Rake", "Watch best"] { tab.click(button) }
  wait(7s)
  expect places(tab) == [46, 0, 0, 34]
  for (key, words) in [("space", "Raked left"), ("r", "Raked left"), ("k", "Raked right")] {
    expect label(tab) == ""
    tab.press(key)
    expect label(tab) == words
    tab.click("Watch best")
  }
}

test "going back leaves the heaps raked, even in the fresh round where it stops" with test_tabs {
  set_time_limit(120s)
  tab = open_hearth(2)
  shrink(tab)
  tab.click("Rake")
  sweep(tab, 1)
  wait(4s)
  tab.press("b")
  expect label(tab) == "Raked left" and places(tab) == [31, 0, 0, 49]
  for key in ["b", "b", "p"] { tab.press(key) }
  expect places(tab) == [80, 0, 0, 0]
  sweep(tab, 1)
  expect label(tab) == "Raked left" and places(tab) == [31, 0, 0, 49]
}
