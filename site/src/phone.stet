// Shaking a phone shakes the toy. The sensor is behind a port, so that a test can do the shaking.
import browser
import ./rules/plane { Vector, turned, vector }
import ./stage

// The phone's acceleration to its own right and its own top, in meters a second squared. The phone
// is being held `degrees_turned` counterclockwise from upright, and the page has turned to suit.
pub data Jolt { rightward: F64, upward: F64, degrees_turned: Int = 0 }

// The toy is left behind, so on the screen it goes the other way.
fn Jolt.lurch(self) -> Vector {
  turned(vector(-@rightward, @upward), -F64(@degrees_turned).to_radians())
}

pub port Accelerometer {
  next_jolt() within forever -> Jolt
}

pub data DeviceMotion {}

pub DeviceMotion is Accelerometer {
  fn next_jolt(self) -> Accelerometer.next_jolt {
    felt = (await window.next_devicemotion()).acceleration
    :ok(Jolt {
      rightward: felt?.x else 0.0,
      upward: felt?.y else 0.0,
      degrees_turned: window.screen.orientation.angle,
    })
  }
}

// Anything gentler than this is only the phone being held.
const steady_hand = 3.0

// The speed that each reading gives the toy, for each unit of acceleration. There are about 60
// readings a second.
const kick = 25.0

task feel_jolts {
  if not Window.matches_media("(pointer: coarse)") { return }
  loop {
    :ok(jolt) = await Accelerometer.next_jolt() else return

    lurch = jolt.lurch()
    if lurch.length() > steady_hand { stage.knock(lurch * kick) }
  }
}
