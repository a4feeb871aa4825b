// A smooth way from one view to another. It rises until both places are in sight, and then
// descends.
import ./camera { Camera, widest_span }

pub type Flight { from: Camera, to: Camera, peak_span: F64 }

pub fn Flight.new(from: Camera, to: Camera) -> Flight {
  distance = (to.upper - from.upper).hypot(to.lower - from.lower)
  Flight {
    from,
    to,
    peak_span: max(max(from.span, to.span), min(1.5 * distance, F64(widest_span))),
  }
}

// These count how many times the span doubles on the way up, and halves on the way down.
fn Flight.rise(self) -> F64 { (@peak_span / @from.span).log2() }
fn Flight.descent(self) -> F64 { (@peak_span / @to.span).log2() }

pub fn Flight.seconds(self) -> F64 { min(0.2 + 0.12 * (@rise() + @descent()), 2.5) }

// The view after a share of the flight's time, from 0 to 1.
pub fn Flight.at(self, share: F64) -> Camera {
  eased = share * share * (3.0 - 2.0 * share)
  past_peak = eased * (@rise() + @descent()) - @rise()
  span = @peak_span / past_peak.abs().exp2()

  // Ground is covered in proportion to the change in span, so the map slides at an even pace.
  climb = @peak_span - @from.span
  total = climb + @peak_span - @to.span
  so_far = if past_peak < 0.0 { span - @from.span } else { climb + @peak_span - span }
  progress = if total < @peak_span / 100.0 { eased } else { so_far / total }
  Camera(
    @from.upper + (@to.upper - @from.upper) * progress,
    @from.lower + (@to.lower - @from.lower) * progress,
    span,
  )
}
