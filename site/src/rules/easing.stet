// Goes smoothly from 0 to 1, as `progress` does.
pub fn ease(progress: F64) -> F64 {
  part = progress.clamp(0.0, 1.0)
  part * part * (3.0 - 2.0 * part)
}
