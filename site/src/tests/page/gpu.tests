// A browser may have no GPU, or lose it for a while.
import test_tabs { css, open_tab, wait }
import ../helpers/colors { color_at, look }
import ../helpers/input { lift, touch }
import ../helpers/pouring { scoop_into_jar }
import ../helpers/reading { turmeric_in_jar }
import ../helpers/visit { open_stall }

with test_tabs

test "a browser with no GPU is told so" {
  tab = open_tab("/")
  wait(50ms)
  expect tab.is_visible("This page needs WebGPU.")
}

test "a lost GPU doesn't lose the work in hand" {
  set_time_limit(8m)
  tab = open_stall()
  scoop_into_jar(tab, 266)
  tab.lose_gpu(missing_for: 3s)
  wait(8s)
  look(tab)
  expect color_at(tab, 1104, 645).red > 190 and color_at(tab, 266, 775).is_turmeric()
}

test "the stall is still there after a sleep that hid its tab and took its GPU" {
  set_time_limit(8m)
  tab = open_stall()
  scoop_into_jar(tab, 266)
  tab.hide()
  tab.lose_gpu(missing_for: 1s)
  wait(8s)
  tab.show()
  look(tab)
  expect color_at(tab, 1104, 645).red > 190 and color_at(tab, 266, 775).is_turmeric()
}

type Mishap = hide | show | lose_gpu | wait_for_gpu

test "in whatever order the tab and the GPU go and come back, the press ends and the work is kept" {
  set_time_limit(8m)
  mishaps: List<Mishap> = each(
    [:hide, :lose_gpu, :wait_for_gpu, :show],
    [:hide, :lose_gpu, :show, :wait_for_gpu],
    [:lose_gpu, :hide, :wait_for_gpu, :show],
    [:lose_gpu, :wait_for_gpu, :hide, :lose_gpu, :wait_for_gpu, :show],
  )
  tab = open_stall(has_touch: true)
  touch(tab, 266, 780)
  lift(tab)
  touch(tab, 1110, 380)
  wait(1s)
  for mishap in mishaps {
    match mishap {
      :hide => tab.hide()
      :show => tab.show()
      :lose_gpu => tab.lose_gpu(missing_for: 1s)
      :wait_for_gpu => wait(5s)
    }

    wait(100ms)
  }

  wait(3s)
  expect tab.texts(css(".tag")) == ["Hold to pour"]
  tab.finger_up()
  expect turmeric_in_jar(tab) is some(carats) and 50 < carats < 200
}
