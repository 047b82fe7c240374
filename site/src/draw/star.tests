import ../rules/hex { Hex }
import ./plane { middle }

test "each arm is drawn the way that it pushes, and pointing along it picks it" {
  crown = Crown.at_rest(each(1, 2, 3))
  for arm in 0..crown.arms.size {
    tip = polar(arm_angle(crown, arm), 1.0)
    expect (tip - middle(Hex {}.step(crown.direction(arm)))).length() < 0.4
    expect arm_toward(crown, tip) == arm
  }
}

expect arm_toward(Crown.at_rest(2), Point { x: 0.1 }) is none
