// The count of hops in a performance, which starts slowly enough to follow and then races.
import ./rules/fractals { hop_count }

pub fn prefers_stillness() -> Bool { Window.matches_media("(prefers-reduced-motion: reduce)") }

pub helper counter(seconds: F64) {
  pub var hops = if prefers_stillness() { F64(hop_count) } else { 0.0 }
  pub live is_done = @hops >= F64(hop_count)

  pub fn skip() { @hops = F64(hop_count) }

  task advance {
    run while not @is_done

    start = await Window.next_frame()
    loop {
      @hops = hops_after((await Window.next_frame() - start) / (1000.0 * seconds))
    }
  }
}

fn hops_after(part: F64) -> F64 {
  min(16.0 * part + F64(hop_count) * part.powi(6), F64(hop_count))
}
