// The text that the technician reads.
import unicode
import ./freezing { Outlook, Span }
import ./heat { Water }
import ./station { Metres, Station }

// Hours and minutes since the fault.
fn clock(minute: Int) -> Text { "{minute / 60}:{(minute % 60).zero_pad(2)}" }

fn metres(distance: Metres) -> Text { distance.text().without_trailing_zeros() }

fn place(span: Span) -> Text {
  if span.fitting is some(name) { return "{name} at {metres(span.from_m)} m" }
  "pipe from {metres(span.from_m)} to {metres(span.to_m)} m"
}

fn condition(water: Water) -> Text {
  if water.ice == 0.0 { return "water at {water.celsius.to_fixed(1)} C" }
  "{(water.ice * 100.0).ceil()}% ice"
}

fn indented_table(rows: [List<Text>], alignments: [unicode.Align]) -> Text {
  unicode.format_table(rows, alignments).lines().map(line => "  {line}\n").join("")
}

// Lists the runs, with the first to block at the top.
pub fn blockage_times(site: Station, outlook: Outlook) -> Text {
  order = List.filled_by(site.runs.size, run => run).sorted_by(run => outlook.deadline(run))
  var rows: List<List<Text>> = [["Run", "Blocks at", "Worst segment"]]
  for run in order {
    name = site.runs[run].name
    rows.push(match outlook.fates[run] {
      :blocks(minute, span) => [name, clock(minute), place(span)]
      :stays_open(worst, span) => [
        name,
        "-",
        "{place(span)}: {condition(worst)} at {clock(outlook.last_minute)}",
      ]
    })
  }

  "Time to blockage ({site.ice_limit_percent}% ice), in hours:minutes after the fault\n"
    + indented_table(rows, [:left, :right])
}

test clock {
  0    => "0:00"
  65   => "1:05"
  4320 => "72:00"
}
