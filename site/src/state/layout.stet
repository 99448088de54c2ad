// How the page is laid out, and what it has on show.
import ../drawing/frame { Frame }
import ../drawing/plot { Plot }
import ./bench

pub table Pane | label: Str {
  sample       | "Sample"
  questions    | "Questions"
  numbers      | "Numbers"
}

pub var pane = Pane.sample
pub var shows_names = true

pub fn open(chosen: Pane) { @pane = chosen }

pub fn toggle_names() { @shows_names = not @shows_names }

// A phone gets smaller pictures, so that their writing stays readable.
pub var is_narrow = is_window_narrow()

fn is_window_narrow() -> Bool { Window.size().0 <= 740 }

task follow_window {
  loop {
    await Window.wait_for(["resize"])
    @is_narrow = is_window_narrow()
  }
}

pub live plot = Plot {
  shape: bench.shape,
  frame: if @is_narrow { sized(380.0, 400.0, 40.0) } else { sized(580.0, 500.0, 46.0) },
}

pub live curve_frame = if @is_narrow {
  sized(380.0, 280.0, 40.0)
} else {
  sized(270.0, 500.0, 10.0)
}

fn sized(width: F64, height: F64, left: F64) -> Frame {
  Frame { width, height, left, floor: bench.shape.floor, ceiling: bench.shape.ceiling }
}
