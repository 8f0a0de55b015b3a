// The ways to make the wing comply without making it smaller.
import ../rules/ways { WayKind, way_text }
import ../state/design
import ../state/saving
import ./notes { AdviceNotes }
import ./typing { say_click_is_too_late }

// This reads the ways afresh, since leaving a field for the button may just have changed them.
fn use_way(kind: WayKind) {
  way = design.ways.first_where(it => it.kind == kind) else return say_click_is_too_late()
  saving.change(it => it.wing = way.wing)
}

pub view Ways(has_buttons: Bool = false) {
  if design.ways.is_empty() { return }

  <section class="ways">
    <h3>"Ways to keep its full size"</h3>
    <ul>
      for way in design.ways {
        text = way_text(design.wing, way)
        <li>
          <div class="way">
            <p>{text}</p>
            if has_buttons {
              <button class="small" aria-label="Use this way: {text}" on.click={use_way(way.kind)}>
                "Use"
              </button>
            }
          </div>
          <AdviceNotes wing={way.wing}/>
        </li>
      }
    </ul>
  </section>
}
