// What a press on the board does.
pub table Tool | label: Str {
  probe        | "Probe"
  sort         | "Sort"
  fit          | "Fit"
}
