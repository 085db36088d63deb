import test_tabs { css, open_tab }
import ../helpers/reading { caption_at, hours_lines, hours_lines_in, ledger_figure, tide_note }
import ../helpers/trying { open_plain_shore, open_stopping, promise_field, write_in }
import ../rules/samples { all_at_once }

with test_tabs

test "a cove that gives nothing for want of tide is named, and a part cut isn't" {
  tab = open_tab("/")
  expect tide_note(tab)
    == "Your hours run out in 2029, 2031 and 2033, with weed still above the knife."
  tab.click("Cut Kiln Bay first in 2030")
  expect tide_note(tab)
    == "Your hours run out in 2030, 2031 and 2034, with weed still above the knife. "
      + "No tide is left for Long Skerry in 2030 and 2034. A missed cove waits for its next turn."
  expect tab.has_text(css("#weed-note"), "Poorer than today: Home Strand")
  expect not tab.has_text(css("#weed-note"), "Long Skerry")
}

// In 2027 Heron Pool gets a part cut. By 2034 Home Strand has enough to take all her hours.
test "each missed cove has its sentence, and she's told once that they wait" {
  expect tide_note(open_plain_shore(plan: all_at_once))
    == "Your hours run out in 2027 and 2034, with weed still above the knife. "
      + "No tide is left for Heron Pool in 2034. No tide is left for Kiln Bay in 2027 and 2034. "
      + "No tide is left for Long Skerry in 2027 and 2034. "
      + "No tide is left for Widow’s Point in 2027 and 2034. A missed cove waits for its next turn."
}

test "a bed that's too short to cut isn't missed" {
  tab = open_tab("/")
  tab.type("Cutting height at Widow’s Point", "80")
  tab.type("Years of rest at Widow’s Point", "6")
  tab.hover("2031")
  expect tab.has_text(css(".cove-point .caption"), "Too short to cut")
  expect tide_note(tab) == "Your hours run out in 2029 and 2033, with weed still above the knife."
}

test "no tide may be left for a cove though some aren't worked, if they're too few to reach it" {
  tab = open_tab("/")
  tab.click("Cut Widow’s Point first in 2030")
  expect tide_note(tab).contains("No tide is left for Widow’s Point in 2030.")
  expect hours_lines_in(tab, 2030)[1] == "In tides: 128 needed, and you can work 80"
  expect (ledger_figure(tab, :hours), ledger_figure(tab, :tides)) == ("222", "74")
}

test "a cove that isn't needed isn't missed, but one that's needed and not reached is" {
  tab = open_stopping()
  tab.click("Cut Kiln Bay first in 2030")
  tab.hover("2030")
  expect tab.texts(css(".chart-landed .reading")) == ["2030: 30.0 t landed, just as promised"]
  expect caption_at(tab, "skerry") == "Not needed, at 90 cm"
  expect tide_note(tab) == "There is low water enough for every cut."

  write_in(tab, promise_field, "60")
  tab.hover("2030")
  expect tab.texts(css(".chart-landed .figure"))[3] == "55.5"
  expect hours_lines(tab)[0] == "2030: 260 h needed, and the tides give 242 h"
  expect caption_at(tab, "skerry") == "No tide left to cut it, at 90 cm"
  expect tab.has_text(css("#tide-note"), "No tide is left for Long Skerry in 2030 and 2034.")
}
