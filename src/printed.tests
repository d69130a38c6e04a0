// Takes a printed report apart, for tests that are about just one part of it.
import ./drawing { legend }

pub data PrintedReport { sections: List<PrintedSection>, warnings: List<PrintedWarning> }
pub data PrintedSection { heading: List<Text>, panels: List<PrintedPanel> }
pub data PrintedPanel { heading: Text, rows: List<Text> }
pub data PrintedWarning { title: Text, evidence: Text, readings: List<Text> }

// A report's paragraphs are each section's heading and panels, the key, a count and each warning.
pub fn PrintedReport.new(text: Str) -> PrintedReport {
  paragraphs = text.trim_end().split_text("\n\n")
  key = paragraphs.find(legend) else panic("a report has a key")
  var sections = List<PrintedSection>()
  for paragraph in paragraphs[..key] {
    lines = lines_of(paragraph)
    if lines[0].contains(", limits ") {
      edit section = sections.last() else panic("a panel comes after a heading")
      section.panels.push(PrintedPanel { heading: lines[0], rows: lines[1..] })
    } else {
      sections.push(PrintedSection { heading: lines, panels: [] })
    }
  }

  warnings = paragraphs[key + 2..].map(paragraph => {
    lines = lines_of(paragraph)
    PrintedWarning { title: lines[0], evidence: lines[1], readings: lines[2..] }
  })

  PrintedReport { sections, warnings }
}

fn lines_of(paragraph: Str) -> List<Text> { paragraph.lines().map(line => "{line}") }

pub fn PrintedReport.panel_headings(self) -> List<Text> {
  @sections.flat_map(section => section.panels.map(panel => panel.heading))
}

// For each section that has a Baseline: line, the lines of its heading that come after that.
pub fn PrintedReport.remarks(self) -> List<List<Text>> {
  @sections.filter_map(section => {
    at = try section.heading.find_where(line => line.starts_with("Baseline: "))
    some(copy section.heading[at + 1..])
  })
}

// Each warning's first two lines, as one.
pub fn PrintedReport.warning_summaries(self) -> List<Text> {
  @warnings.map(warning => "{warning.title}:{warning.evidence}")
}
