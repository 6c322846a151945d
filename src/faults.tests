// Returns whether an accepted stroke at this angle is a fault.
fn is_fault(angle: Angle, target: Angle, tolerance: angles.Tolerance) -> Bool {
  fault_kind(:accepted, angle, Target { angle: target, tolerance }) is not none
}

test is_fault {
  90.5, 90, 0.5  => false
  89.5, 90, 0.5  => false
  90.51, 90, 0.5 => true
  89.49, 90, 0.5 => true
  45, 45, 0      => false
  45.01, 45, 0   => true
  -90, 90, 1     => true
  0, 360, 1      => true
  -360, 360, 360 => true
  0, -360, 360   => false
}
