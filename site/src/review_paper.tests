import test_tabs { css, wait }
import ./tabs { at_receipt, browse, finish_day, going_over, is_in_view, text_of, windows_where }

with test_tabs

test "the turning points lead from par to the result, and back to the receipt" {
  set_time_limit(120s)
  tab = browse()
  finish_day(tab, [4, 14])
  receipt = text_of(tab, ".receipt")
  tab.click("Go over my walk")
  expect tab.count(css(".receipt")) == 0 and tab.is_focused(css(".review h2"))
  expect text_of(tab, ".balance strong") == "207 Suns | 111 Suns"
  expect text_of(tab, ".visit") == "Idris, lap 2 | Idris, lap 3 | Idris, lap 4"
  expect tab.texts(css(".deed")) == [
    "Idris offered 135 Gulls for 111 Suns, at 1.22. You passed.",
    "Idris offered 115 Gulls for 111 Suns, at 1.04. You passed.",
    "Idris offered 94 Gulls for 111 Suns, at 0.85. You passed.",
  ]
  expect text_of(tab, ".figure")
    == "207 Suns | 162 Suns | 162 Suns | 122 Suns | 122 Suns | 111 Suns"
  expect text_of(tab, ".point h3 strong") == "Cost 45 Suns | Cost 40 Suns | Cost 11 Suns"
  expect text_of(tab, ".marked .visit, mark") == "Idris, lap 2 | Greatest cost"
  expect text_of(tab, ".marked .route, .marked .changer")
    == "The old hand would have traded at: | Idris, lap 2 | Yusra, lap 3 | Tobit, lap 3 | Nell, lap 3"
  expect tab.texts(css(".marked .got")).last() == "142 Suns"
  expect tab.count(css(".outside")) == 0

  tab.click(each("Back to the receipt", "Show the receipt"))
  expect text_of(tab, ".receipt") == receipt and tab.is_focused(css(".receipt h2"))
}

test "a gain is listed among the costs, and the greatest cost needn't be the first" {
  tab = going_over(at_receipt(2, [4, 13, 22, 36, 37, 38, 39]))
  expect text_of(tab, ".balance strong") == "209 Suns | 127 Suns"
  expect text_of(tab, ".visit") == "Kofi, lap 1 | Zeno, lap 2 | Yusra, lap 3 | Idris, lap 4"
  expect tab.texts(css(".deed")).map(words => words.ends_with("You traded."))
    == [false, false, true, false]
  expect text_of(tab, ".gained .figure") == "209 Suns | 225 Suns"
  expect text_of(tab, ".point h3 strong")
    == "Gained 16 Suns | Cost 20 Suns | Cost 36 Suns | Cost 42 Suns"
  expect text_of(tab, ".marked .visit") == "Idris, lap 4"
}

test "a finish outside Suns counts as 0, and the line says so" {
  tab = going_over(at_receipt(1, [4, 14, 39]))
  expect text_of(tab, ".point h3 strong")
    == "Cost 45 Suns | Cost 40 Suns | Cost 11 Suns | Cost 111 Suns"
  expect text_of(tab, ".marked .visit, .marked .figure") == "Zeno, lap 4 | 111 Suns | 0 Suns"
  expect text_of(tab, ".marked .outside")
    == "The walk ends outside Suns, with 138 Ferns, which counts as 0."
  expect text_of(tab, ".marked .route") == "The old hand would have made no more trades."
  expect text_of(tab, ".balance strong, p.outside")
    == "207 Suns | 138 Ferns | That's outside Suns, so it counts as 0."
}

test "a walk like the old hand's has no turning points, and a shorter one has one" {
  presses = [4, 14, 15, 22, 23, 24, 25, 26, 34, 35, 36, 37, 38, 39]
  same = going_over(at_receipt(1, presses))
  expect same.is_visible("You chose as the old hand would, at every offer.")
  expect text_of(same, ".balance strong, .point") == "207 Suns | 207 Suns"

  shorter = going_over(at_receipt(1, presses[..9]))
  expect text_of(shorter, ".visit, .figure, .nothing") == "Idris, lap 4 | 207 Suns | 189 Suns"
}

test "a trade that came too soon shows what the old hand would have waited for" {
  tab = going_over(at_receipt(1, [4, 13, 19]))
  expect text_of(tab, ".marked .visit, .marked .figure") == "Tobit, lap 2 | 207 Suns | 160 Suns"
  expect text_of(tab, ".marked .route, .marked .changer, .marked .got")
    == "The old hand would have waited, and traded at: | Nell, lap 2 | 111 Suns"
}

test "the old hand's receipt can't be gone over" {
  tab = going_over(at_receipt(1, [4, 14]))
  tab.click("Watch the old hand")
  wait(90s)
  expect text_of(tab, ".tray h2") == "The old hand's receipt for day 1"
  expect text_of(tab, ".choices button") == "Play this day | Watch the old hand"
}

test "in any window, the turning points of the longest walk stay on the paper" {
  set_time_limit(5m)
  tab = going_over(at_receipt(12, List.filled_by(40, stop => stop)))
  expect tab.texts(css(".point h3 strong"))[..2] == ["Cost 13 Suns", "Cost 0 Suns"]
  parts = ["html", ".tray", ".review", ".point", ".point h3", ".point dl > div", ".point li"]
  expect windows_where(tab, _ => parts.any(part => tab.overflows_horizontally(css(part)))) == []
}

test "in any window, each side of the paper opens at its heading" {
  set_time_limit(5m)
  tab = at_receipt(1, [4, 14])
  out_of_view = windows_where(tab, window => {
    tab.click("Go over my walk")
    shows_par = is_in_view(tab, ".review h2, .review > .balance", window)
    tab.click("Back to the receipt")
    not (shows_par and is_in_view(tab, ".receipt h2", window))
  })

  expect out_of_view == []
}
