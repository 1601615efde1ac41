// What the manager reads at the end of a run.
import unicode
import ./fence { Span }
import ./simulation { World }
import ./station { Station, km_text, seconds }

pub fn text(station: Station, world: World) -> Text { sections(station, world) }

fn sections(station: Station, world: World) -> Text {
  var rows: List<List<Text>> = [["section", "km", "inspections", "longest unchecked"]]
  for section, coverage in world.coverage {
    rows.push([
      station.sections[section].name,
      span_text(world.briefing.fence.section(section)),
      "{coverage.inspections}",
      duration_text(coverage.longest_unchecked(seconds(station.hours))),
    ])
  }

  "Sections\n" + unicode.format_table(rows, [:left, :left, :right, :right])
}

fn span_text(span: Span) -> Text { "{km_text(span.from)}-{km_text(span.to)}" }

// Rounds up, so that a wait never looks shorter than it was.
fn duration_text(duration: Int) -> Text {
  minutes = duration.ceil_div(60)
  "{minutes / 60}h {(minutes % 60).zero_pad(2)}m"
}

expect duration_text(3541) == "1h 00m"
