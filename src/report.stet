// Sums up runs, and sets them side by side in a table.
import unicode
import ./kernel { Policy }
import ./service { Count, Nanos }
import ./simulation { Outcome }

// What one run came to. Times are in nanoseconds, rates are for a second, and shares are out of 1.
pub data Summary {
  policy: Policy,
  offered_rate: F64,
  served_rate: F64,
  mean_delay: F64,
  median_delay: Nanos,  // This and the next are only as exact as the table prints them.
  tail_delay: Nanos,    // The 99th percentile.
  max_delay: Nanos,
  mean_cohort: F64,
  overdue_share: F64,  // Of the tasks.
  reload_share: F64,   // This and the next are of all the cores' time.
  idle_share: F64,
}

pub fn summarize(policy: Policy, offered_rate: F64, cores: Count, outcome: Outcome) -> Summary {
  require outcome.delays.count > 0

  requests = F64(outcome.delays.count)
  core_time = i128(outcome.end_time) * cores
  Summary {
    policy,
    offered_rate,
    served_rate: 1e9 * requests / F64(outcome.end_time),
    mean_delay: F64(outcome.delays.total) / requests,
    median_delay: outcome.delays.percentile(50),
    tail_delay: outcome.delays.percentile(99),
    max_delay: outcome.delays.longest,
    mean_cohort: F64(outcome.tasks) / F64(outcome.cohorts),
    overdue_share: F64(outcome.overdue_tasks) / F64(outcome.tasks),
    reload_share: F64(outcome.reload_time) / F64(core_time),
    idle_share: F64(core_time - outcome.work_time - outcome.reload_time) / F64(core_time),
  }
}

fn policy_title(policy: Policy) -> Text {
  match policy {
    :round_robin => "round robin"
    :cohort => "cohort"
    :gather(time) => "gather {time}"
  }
}

const headings: List<Text> = [
  "scheduler", "offered/s", "served/s", "mean", "p50", "p99", "max", "cohort", "overdue", "reload",
  "idle",
]

pub fn format_table(summaries: [Summary]) -> Text {
  alignments =
    List.filled_by(headings.size, column => if column == 0 { unicode.Align.left } else { :right })
  unicode.format_table([headings] + summaries.map(cells), alignments)
}

fn cells(summary: Summary) -> List<Text> {
  [
    policy_title(summary.policy),
    format_rate(summary.offered_rate),
    format_rate(summary.served_rate),
    format_time(summary.mean_delay),
    format_time(F64(summary.median_delay)),
    format_time(F64(summary.tail_delay)),
    format_time(F64(summary.max_delay)),
    summary.mean_cohort.to_fixed(1),
    format_share(summary.overdue_share),
    format_share(summary.reload_share),
    format_share(summary.idle_share),
  ]
}

pub fn format_rate(rate: F64) -> Text {
  rate.to_fixed(if rate < 100.0 { 3 } else { 0 }).with_commas()
}

fn format_share(share: F64) -> Text { "{(100.0 * share).to_fixed(1)}%" }

// Each unit gives way where it would round up to 1,000. `Delays` keeps just these digits.
fn format_time(nanos: F64) -> Text {
  if nanos < 999.5 { return "{nanos.to_fixed(0)}ns" }
  if nanos < 999.95e3 { return "{(nanos / 1e3).to_fixed(1)}us" }
  if nanos < 999.95e6 { return "{(nanos / 1e6).to_fixed(1)}ms" }
  "{(nanos / 1e9).to_fixed(1)}s"
}
