// Sites, plans and pictures are measured in meters. A blueprint is in whole centimeters and the
// sleepwalker's rules are in whole millimeters, so that both are exact.
pub fn cm_to_meters(centimeters: Int) -> F64 { F64(centimeters) / 100.0 }
pub fn mm_to_meters(millimeters: Int) -> F64 { F64(millimeters) / 1000.0 }

pub fn meters_to_mm(meters: F64) -> Int {
  (meters * 1000.0).round().to_int() else panic("not a length")
}
