// The sheet that goes to the reviewers. What's printed is what's on the screen.
import fields
import locale
import extra/data_table

import ../rules/measurements { measurements }
import ../rules/review { Status }
import ../rules/wording { outcome_of, requirement_of, title_of }
import ../state/design
import ../state/saving { change }
import ./drawings { Drawings, Portrait }
import ./findings { StatusBadge, VerdictBanner }
import ./suggestion { Suggestion }
import ./ways { Ways }

pub view Submission() {
  var today = locale.local_date(Clock.now())

  <main class="desk">
    <div class="applicant">
      <label>
        "Your name"
        <input
          autocomplete="name"
          value={design.project.owner}
          on.change={change(it => it.owner = value.trim())}
        />
      </label>
      <label>
        "Address"
        <input
          autocomplete="street-address"
          value={design.project.address}
          on.change={change(it => it.address = value.trim())}
        />
      </label>
    </div>
    <article class="sheet light">
      <header>
        <h2>"Addition for design review"</h2>
        <dl>
          <div><dt>"Homeowner"</dt><dd>{design.project.owner}</dd></div>
          <div><dt>"Address"</dt><dd>{design.project.address}</dd></div>
          <div>
            <dt>"Date"</dt>
            <dd>
              if @today is some(day) { {locale.date(day)} }
            </dd>
          </div>
        </dl>
      </header>
      <div class="summary">
        <div class="stack">
          <VerdictBanner/>
          if design.has_example_property {
            <p class="alert warning">
              "The lot and house are the page's example, and not a real property."
            </p>
          }
          if design.has_example_guidelines {
            <p class="alert warning">
              "Checked against the page's example guidelines, and not a neighborhood's."
            </p>
          }
          <Ways/>
          <Suggestion/>
        </div>
        <Portrait/>
      </div>
      <Drawings/>
      <Measurements/>
      <Checklist/>
      <Footer/>
    </article>
  </main>
}

view Measurements() {
  <div class="measurements">
    for group in measurements(design.property, design.addition) {
      <section>
        <h3>{group.title}</h3>
        <dl>
          for row in group.rows key row.label {
            <div><dt>{row.label}</dt><dd>{row.value}</dd></div>
          }
        </dl>
      </section>
    }
  </div>
}

data Line { number: Int, title: Text, requirement: Text, outcome: Text, status: Status }

Line is fields.Fields

const columns = [
  data_table.column("title", "Guideline", sortable: false, width: 168),
  data_table.column("requirement", "Requirement", sortable: false),
  data_table.column("outcome", "As proposed", sortable: false, width: 192),
  data_table.column("status", "Result", sortable: false, width: 112),
]

view Checklist() {
  live lines = List.filled_by(design.findings.size, index => {
    finding = design.findings[index]
    Line {
      number: index + 1,
      title: "{index + 1}. {title_of(finding.guideline)}",
      requirement: requirement_of(finding.guideline),
      outcome: outcome_of(finding, design.property, design.addition),
      status: finding.status,
    }
  })

  live table = data_table.table(@lines, line => "{line.number}", columns, is_paged: false)

  <section class="checklist">
    <h3>"Guidelines"</h3>
    <data_table.Table table={@table} label="Guidelines" empty="No guidelines were entered.">
      // The table's own body draws only the rows in view, and none of a long list in time for a
      // print that starts from the browser's menu.
      view body() {
        for index in @table.positions {
          row = @table.row_at(index) else continue
          <data_table.TableRow table={@table} index={index} row={row}>
            view cell(line, field) {
              if field == "status" {
                <StatusBadge status={line.status}/>
              } else {
                "{@table.cell_text(line, field)}"
              }
            }
          </data_table.TableRow>
        }
      }
    </data_table.Table>
  </section>
}

view Footer() {
  <footer>
    <p>
      "These figures come from the homeowner's entries, for a level, rectangular lot, and aren't a survey. "
      "Left and right are as seen from the street. Distances, heights and daylight planes are checked for "
      "the addition only. Ground that's under more than one structure counts once."
    </p>
    <dl>
      <div><dt>"Homeowner's signature"</dt><dd></dd></div>
      <div><dt>"Reviewed by"</dt><dd></dd></div>
    </dl>
  </footer>
}
