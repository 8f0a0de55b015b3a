// The nearest smaller size that complies, or why there's none.
import ../rules/wing { Wing }
import ../rules/wording { area_kept_text, changes, obstacle_text, size_text }
import ../state/design
import ./notes { AdviceNotes }
import ./typing { use_advice }

fn latest_size() -> Wing? {
  if design.advice is :smaller(wing) { wing } else { none }
}

pub view Suggestion(has_button: Bool = false) {
  match design.advice {
    :complies => {}
    :smaller(wing) => {
      <section class="suggestion">
        <h3>"Nearest smaller size that complies"</h3>
        <p class="size">{size_text(wing)}</p>
        <ul>
          for step in changes(design.wing, wing) { <li>{step}</li> }
        </ul>
        <p class="muted">{area_kept_text(design.wing, wing)}</p>
        <AdviceNotes wing={wing}/>
        if has_button {
          <button class="primary" on.click={use_advice(latest_size())}>"Use this size"</button>
        }
      </section>
    }
    :no_size(obstacles) => {
      <section class="suggestion">
        <h3>"No smaller size was found that complies"</h3>
        <p>"Even the smallest wing in the middle of this one would break:"</p>
        <ul>
          for index, obstacle in obstacles key index { <li>{obstacle_text(obstacle)}</li> }
        </ul>
        if design.ways.is_empty() { <p class="muted">"Try another side, position or roof."</p> }
      </section>
    }
  }
}
