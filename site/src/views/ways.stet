// The ways to make the wing comply without making it smaller.
import ../rules/ways { WayKind }
import ../rules/wing { Wing }
import ../rules/wording { way_text }
import ../state/design
import ./notes { AdviceNotes }
import ./typing { use_advice }

fn latest_way(kind: WayKind) -> Wing? { design.ways.first_where(it => it.kind == kind)?.wing }

pub view Ways(has_buttons: Bool = false) {
  if design.ways.is_empty() { return }

  <section class="ways">
    <h3>"Ways to keep its full size"</h3>
    <ul>
      for way in design.ways {
        text = way_text(design.wing, way)
        <li>
          <div class="way">
            <p>{text}</p>
            if has_buttons {
              <button
                class="small"
                aria-label="Use this way: {text}"
                on.click={use_advice(latest_way(way.kind))}
              >
                "Use"
              </button>
            }
          </div>
          <AdviceNotes wing={way.wing}/>
        </li>
      }
    </ul>
  </section>
}
