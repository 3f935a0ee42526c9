import test_tabs { open_blank_tab, wait }
import ./helpers { pose_of }

// A hand that jerks the phone to the right, once.
data Wrist { strength: F64, is_done: Bool = false }

Wrist is Accelerometer {
  fn next_jolt(edit self) -> Accelerometer.next_jolt {
    if @is_done { return :canceled }
    @is_done = true
    :ok(Jolt { rightward: @strength, upward: 0.0 })
  }
}

fn x_after_a_jolt() -> F64 {
  tab = open_blank_tab()
  tab.add_touch_screen()
  tab.visit("/")
  wait(200ms)
  pose_of(tab).x
}

test "a jerk of the phone leaves the toy behind"
    with test_tabs, Accelerometer = Wrist { strength: 20.0 } {
  expect x_after_a_jolt() < 320.0
}

test "a trembling hand doesn't move it" with test_tabs, Accelerometer = Wrist { strength: 2.0 } {
  expect x_after_a_jolt() == 360.0
}
