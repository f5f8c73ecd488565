import random
import test_tabs { css, open_tab, wait }
import ../patch/link
import ../views/helpers {
  listed, module_names, open_example, saved_patch, shown_patch, stored_entries, touch_screen,
  volume_of,
}

with test_tabs

const warning = "The browser can't save this patch. It may be full, or set to keep nothing."

const earlier_warning =
  "The browser can't save the patch you last changed. It may be full, or set to keep nothing."

test "a full browser drops nothing and says so, and her next change saves all that it missed" {
  set_time_limit(120s)
  tab = open_tab("/")
  tab.click("Add Echo")
  before = stored_entries(tab)
  tab.set_storage_full(true)
  expect not tab.is_visible(warning)
  tab.click("Add Noise")
  tab.click("Add Filter")
  expect tab.count(css(".toast", showing: warning)) == 1 and stored_entries(tab) == before
  tab.set_storage_full(false)
  tab.click("Add Mixer")
  expect not tab.is_visible(warning) and listed(tab) == ["One tone"]
  expect saved_patch(tab) == shown_patch(tab)
}

test "the warning outlasts copying its link, offers her later changes, and ends with a save" {
  set_time_limit(120s)
  tab = open_tab("/")
  tab.set_frame_rate(2)
  tab.set_storage_full(true)
  for button in ["Add Noise", "Copy a link", "Add Filter", "Add Echo"] { tab.click(button) }
  expect tab.count(css(".toast", showing: warning)) == 1
  tab.click("Copy a link")
  friend = open_tab("/#{tab.copied()?.cut('#').1 else ""}", browser: "friend")
  expect module_names(friend)[3..] == ["Noise", "Filter", "Echo"]
  tab.set_storage_full(false)
  tab.type("Speaker Volume", "25")
  expect not tab.is_visible(warning)
  tab.reload()
  expect module_names(tab)[3..] == ["Noise", "Filter", "Echo"]
}

test "the warning offers the patch that she last changed, while another is open" {
  set_time_limit(120s)
  tab = open_tab("/")
  tab.set_frame_rate(2)
  tab.set_storage_full(true)
  tab.click("Add Noise")
  open_example(tab, "North wind")
  expect tab.is_visible(earlier_warning) and not tab.is_visible(warning)
  tab.click("Copy a link")
  expect tab.is_visible("A link to that patch has been copied.")
  friend = open_tab("/#{tab.copied()?.cut('#').1 else ""}", browser: "friend")
  tab.click("Undo")
  for it in [tab, friend] {
    expect module_names(it) == ["Speaker", "Keyboard", "Oscillator", "Noise"]
  }

  expect tab.is_visible(warning) and not tab.is_visible(earlier_warning)
}

test "the warning is back with a patch that wasn't saved, though a later one was" {
  set_time_limit(120s)
  tab = open_tab("/")
  tab.set_frame_rate(2)
  tab.set_storage_full(true)
  tab.click("Add Noise")
  open_example(tab, "North wind")
  tab.set_storage_full(false)
  tab.click("Add Echo")
  tab.click("Undo")
  expect not tab.is_visible(warning) and not tab.is_visible(earlier_warning)
  tab.click("Undo")
  expect tab.is_visible(warning)
  tab.click("Redo")
  expect not tab.is_visible(warning) and not tab.is_visible(earlier_warning)
}

type Act = turn | undo | example | copy_link | dismiss | fill | free

const acts: List<Act> = Act.all + [:turn, :turn, :fill]

// This goes by what the browser really holds. Every turn sets the volume to a number of its own.
test "whenever her latest change isn't saved, one warning says so and offers a link to it" {
  set_time_limit(240s)
  tab = open_tab("/")
  tab.set_frame_rate(2)
  tab.set_storage_full(true)
  var dice = random.new(each(1, 2, 3))
  var latest: F64? = none, is_dismissed = false, turns_to_undo = 0
  warnings = css(".toast[data-kind=error]")
  for count in 1..30 {
    match acts[dice.below(acts.size)] {
      :turn => {
        tab.type("Speaker Volume", "{count}")
        tab.press("tab")
        (latest, is_dismissed) = (F64(count), false)
        turns_to_undo += 1
      }
      :undo => if turns_to_undo > 1 {
        tab.click("Undo")
        latest = tab.value("Speaker Volume").to_float()
        is_dismissed = false
        turns_to_undo -= 1
      }
      :example => {
        open_example(tab, "North wind")
        turns_to_undo = 0
      }
      :copy_link => if tab.count(warnings) > 0 {
        tab.click("Copy a link")
        linked = link.from_fragment(tab.copied()?.cut('#').1 else "") else panic("it's no link")
        expect volume_of(linked) == latest
      }
      :dismiss => if tab.count(warnings) > 0 {
        tab.click(css(".toast[data-kind=error] [aria-label=Dismiss]"))
        is_dismissed = true
      }
      :fill => tab.set_storage_full(true)
      :free => tab.set_storage_full(false)
    }

    is_saved = latest is none or stored_entries(tab).any(it => volume_of(it.patch) == latest)
    if not is_saved and not is_dismissed { expect tab.count(warnings) == 1 }
    expect tab.count(warnings) <= 1
  }

  tab.set_storage_full(false)
  tab.type("Speaker Volume", "99")
  expect tab.count(warnings) == 0
}

test "the warning covers none of the toolbar, the drawer, the rack's controls or the piano" {
  set_time_limit(120s)
  (width, height) = each((390, 844), (844, 390), (1400, 900))
  tab = touch_screen(width: width, height: height)
  tab.set_storage_full(true)
  tab.click("Add Noise")
  wait(1s)
  toast = tab.bounding_box(css(".toast"))
  controls = css(".playground > header button, aside button, #rack button, .dial, .desk")
  expect tab.bounding_boxes(controls).filter(it => it.overlaps(toast)) == []
}
