import ../rules/quality { Quality }

// A rise or a fall in quality.
pub view Change(by: Quality) {
  <span class="change" class.gain={by > 0} class.loss={by < 0} class.muted={by == 0}>
    if by > 0 { "+{by}" } else if by < 0 { "−{-by}" } else { "±0" }
  </span>
}
