import ../rules/tram { Status }

table badge_for(status: Status) -> (Str, Literal) {
  :uninspected  => ("Not inspected", "muted")
  :in_progress  => ("Sheet open", "primary")
  :work_ordered => ("Awaiting work", "warning")
  :passed       => ("Passed", "success")
}

pub view StatusBadge(status: Status, ...span) {
  (label, tone) = badge_for(status)
  <span class="badge {tone}" ...>{label}</span>
}
