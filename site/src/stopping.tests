// What the page shows of a plan that stops at the promise, on the usual shore.
import test_tabs { css }
import ./helpers/reading { caption, hours_lines, ledger_column, ledger_figure, tide_note, verdict }
import ./helpers/trying { open_stopping, promise_field, write_in }

with test_tabs

const stops_above = "5 cm lower? No gain: you stop above the knife."

test "stopping, the opening plan lands just its promise, with hours to spare" {
  tab = open_stopping()
  expect tab.texts(css(".chart-landed .figure")) == List.filled(10, "30.0")
  expect tab.texts(css(".chart-standing .figure"))[9] == "235.9"
  worked = ledger_column(tab, :hours)
  expect worked.sum(it => it.to_int() else panic("not a figure")) == 1387
  expect tide_note(tab) == "There is low water enough for every cut."
  expect tab.texts(css(".lower"))
    == ["5 cm lower? 0.0 t at first, 0.0 t in all, −0.9 t standing."]
      + List<Text>.filled(4, stops_above)
}

test "the captions say where she stops, and the ledger still has all that was due" {
  tab = open_stopping()
  expect caption(tab, "strand") == "Stopped at 34 cm, for 30.0 t"
  expect hours_lines(tab)[0] == "2027: 128 h needed, and the tides give 230 h"

  tab.hover("2031")
  expect caption(tab, "strand") == "Stopped at 20 cm, for 30.0 t"
  expect caption(tab, "point") == "Not needed, at 76 cm"
  expect ledger_figure(tab, :ready) == "67.3"
  expect tab.has_text(css(".ledger .margin"), "your hours ran out or you stopped at the promise")
  expect hours_lines(tab)[0] == "2031: 128 h needed, and the tides give 247 h"

  tab.hover("2035")
  expect caption(tab, "strand") == "Cut to 20 cm, for 17.9 t"
  expect caption(tab, "point") == "Stopped at 66 cm, for 12.1 t"
  expect hours_lines(tab)[0] == "2035: 153 h needed, and the tides give 252 h"
}

test "where her hours and her promise end together, it's the promise that stops her" {
  tab = open_stopping()
  write_in(tab, promise_field, "58")
  tab.hover("2033")
  expect caption(tab, "bay") == "Stopped at 27 cm, for 58.0 t"
  expect hours_lines(tab)[0] == "2033: 252 h needed, and the tides give 252 h"
  tab.hover("2029")
  expect caption(tab, "bay") == "Part cut to 40 cm, for 54.2 t"
  expect hours_lines(tab)[0] == "2029: 252 h needed, and the tides give 237 h"
  expect tide_note(tab) == "Your hours run out in 2029 and 2031, with weed still above the knife."
  expect tab.texts(css(".cove-bay .lower")) == [stops_above]

  write_in(tab, promise_field, "60")
  expect tide_note(tab)
    == "Your hours run out in 2029, 2031 and 2033, with weed still above the knife."
  expect tab.texts(css(".cove-bay .lower")) == ["5 cm lower? No gain: your hours run out first."]
}

test "a cove that meets the promise just at the knife is cut, and not stopped" {
  tab = open_stopping()
  write_in(tab, promise_field, "32")
  tab.type("Cutting height at Home Strand", "31")
  expect caption(tab, "strand") == "Cut to 31 cm, for 32.0 t"
}

test "a cove that isn't needed isn't missed, but one that's needed and not reached is" {
  tab = open_stopping()
  tab.click("Cut Kiln Bay first in 2030")
  tab.hover("2030")
  expect tab.texts(css(".chart-landed .reading")) == ["2030: 30.0 t landed, just as promised"]
  expect caption(tab, "skerry") == "Not needed, at 90 cm"
  expect tide_note(tab) == "There is low water enough for every cut."

  write_in(tab, promise_field, "60")
  tab.hover("2030")
  expect tab.texts(css(".chart-landed .figure"))[3] == "55.5"
  expect hours_lines(tab)[0] == "2030: 260 h needed, and the tides give 242 h"
  expect caption(tab, "skerry") == "No tide left to cut it, at 90 cm"
  expect tab.has_text(css("#tide-note"), "No tide is left for Long Skerry in 2030 and 2034.")
}

const good_for_31 =
  "This plan is good for 31 t a year, or 30 t with the shore as a whole no poorer."

const worst_in_2034 = "At worst, a storm in 2034 leaves a leanest year of 17.2 t."

test "the plan is good for the same promises, whichever is written in" {
  tab = open_stopping()
  expect verdict(tab) == "Kept in all ten years. {good_for_31} {worst_in_2034}"
  write_in(tab, promise_field, "31")
  expect tab.is_visible("Kept in all ten years.") and tab.is_visible(good_for_31)
  expect tab.texts(css(".chart-standing .figure"))[9] == "226.5"
  write_in(tab, promise_field, "32")
  expect verdict(tab) == "Broken in 2036. {good_for_31}"
}

test "in hard winters, no promise spares the shore" {
  tab = open_stopping()
  write_in(tab, promise_field, "20")
  write_in(tab, "An ordinary winter wears away", "25")
  expect tab.is_visible("This plan is good for 8 t a year, but leaves the shore poorer.")
}

test "with a year when no cove is due, the plan can promise nothing" {
  tab = open_stopping()
  tab.click("Cut Kiln Bay first in 2030")
  expect verdict(tab) == "Broken in 2029 and 2033. This plan can promise nothing."
}

test "what the plan is good for is reckoned in her weather, and the worst storm in place of hers" {
  tab = open_stopping()
  tab.click("Storm in 2030")
  expect verdict(tab)
    == "Broken in 2030 and 2034. "
      + "This plan is good for 21 t a year, with the shore as a whole no poorer. {worst_in_2034}"
  tab.click("Storm in 2036")
  expect verdict(tab)
    == "Kept in all ten years. "
      + "This plan is good for 30 t a year, or 18 t with the shore as a whole no poorer. "
      + worst_in_2034
}

test "where the verdict says that any one storm can be borne, no cloud breaks the promise" {
  tab = open_stopping()
  write_in(tab, promise_field, "21")
  expect tab.texts(css(".verdict .worst"))
    == ["At worst, a storm in 2034 leaves a leanest year of 19.9 t."]
  write_in(tab, promise_field, "20")
  for year in 2027..=2036 {
    expect tab.texts(css(".verdict .worst")) == ["Wherever one storm falls, the promise is kept."]
    tab.click("Storm in {year}")
    expect tab.is_visible("Kept in all ten years.")
  }
}
