import test_tabs { open_blank_tab, wait }
import ./helpers { Swing, swing_of }

// A hand that jerks the phone, once.
data Wrist { jolt: Jolt, is_done: Bool = false }

Wrist is Accelerometer {
  fn next_jolt(edit self) -> Accelerometer.next_jolt {
    if @is_done { return :canceled }
    @is_done = true
    :ok(@jolt)
  }
}

fn swing_after_a_jolt() -> Swing {
  tab = open_blank_tab()
  tab.add_touch_screen()
  tab.visit("/")
  wait(200ms)
  swing_of(tab)
}

test "a jerk of the phone leaves the toy behind"
    with test_tabs, Accelerometer = Wrist { jolt: Jolt { rightward: 20.0, upward: 0.0 } } {
  expect swing_after_a_jolt().x < 320.0
}

test "a trembling hand doesn't move it"
    with test_tabs, Accelerometer = Wrist { jolt: Jolt { rightward: 2.0, upward: 0.0 } } {
  expect swing_after_a_jolt().x == 360.0
}

// The phone's top is to the player's left, so this is a jerk to the player's right.
const sideways_jerk = Jolt { rightward: 0.0, upward: -20.0, degrees_turned: 90 }

test "a phone that's held on its side leaves the toy behind too"
    with test_tabs, Accelerometer = Wrist { jolt: sideways_jerk } {
  expect swing_after_a_jolt().x < 320.0
}

// Where the phone's own right and top point for each way to hold it, with y down the screen.
const holds = [
  (0, vector(1.0, 0.0), vector(0.0, -1.0)),
  (90, vector(0.0, -1.0), vector(-1.0, 0.0)),
  (180, vector(-1.0, 0.0), vector(0.0, 1.0)),
  (270, vector(0.0, 1.0), vector(1.0, 0.0)),
]

test "however the phone is held, the toy goes the opposite way to a jerk" (across: i8, down: i8) {
  jerk = vector(F64(across), F64(down))
  for (degrees_turned, its_right, its_top) in holds {
    jolt = Jolt { rightward: jerk.dot(its_right), upward: jerk.dot(its_top), degrees_turned }
    expect (jolt.lurch() + jerk).length() < 1e-9
  }
}
