// The value of `--gather`: how long tasks may gather at a stage that has no time of its own.
import ./service { Nanos }
import ./service_file

// The table shows it as it was typed.
pub data GatherTime { nanos: Nanos, typed: Text }

pub GatherTime is Shown {
  fn text(self) -> Text { @typed }
}

pub GatherTime is FromText {
  misfit = "must be a time such as 800ns or 3us, within 292 years"

  fn read(text: Str) -> GatherTime? {
    GatherTime { nanos: try service_file.parse_time(text), typed: text }
  }
}
