// The controls that the editors are made of.
import widgets/toasts

import ../rules/entry { Unit }
import ../rules/limits { Limits }
import ../state/saving

data Refusal { message: Text, while_showing: Int? }

// The field always shows the amount that's in use. An entry that can't be used is put back, and a
// line under it says why.
pub view Field(
  label: Str,
  amount: Int?,
  limits: Limits,
  unit: Unit = :inches,
  may_be_blank: Bool = false,
  on.enter: Int,
  on.clear,
) {
  var refusal: Refusal? = none

  live shown = amount.map(it => unit.written(it)) else ""
  live complaint = if @refusal is some(it) and it.while_showing == amount {
    some(it.message)
  } else {
    none
  }

  fn enter(typed: Str) {
    @refusal = none
    if may_be_blank and typed.is_blank() { return on.clear() }
    if unit.read(typed, limits) is some(entered) { return on.enter(entered) }
    message = unit.refusal(typed, limits)
    @refusal = Refusal { message, while_showing: amount }

    // The click that left the field may also be taking it, and its line, off the screen.
    toasts.show("{label}: {message}", kind: :warning, duration: 10s)
  }

  <div class="field">
    <label>
      <span>{label}</span>
      <span class="input">
        <input
          aria-label={label}
          autocomplete="off"
          inputmode={unit.keyboard}
          aria-invalid={@complaint is not none}
          value={@shown}
          on.change={enter(value)}
        />
        if not unit.suffix.is_empty() { <span>{unit.suffix}</span> }
      </span>
    </label>
    if @complaint is some(message) { <small class="refusal">{message}</small> }
  </div>
}

// A field with a slider under it. The slider's last step may be short, so that it reaches the
// limit.
pub view Slider(
  label: Str,
  amount: Int,
  limits: Limits,
  unit: Unit = :inches,
  step: Int = 6,
  on.enter: Int,
) {
  <div class="slider">
    <Field label={label} amount={amount} limits={limits} unit={unit} on.enter={on.enter(value)}/>
    <input
      type="range"
      aria-label="{label} slider"
      aria-valuetext="{unit.written(amount)} {unit.suffix}"
      min={limits.least}
      max={limits.most.ceil_div(step) * step}
      step={step}
      value={amount.ceil_div(step) * step}
      on.input={
        saving.begin_drag()
        on.enter(min(value, limits.most))
      }
      on.change={saving.end_drag()}
      // A drag that ends where it began sends no change.
      on.pointerup={saving.end_drag()}
      on.blur={saving.end_drag()}
    />
  </div>
}

// A row of buttons, of which one is pressed.
pub view Choice<T: Equal + Owned + Copy>(
  label: Str,
  options: [T],
  chosen: T,
  on.choose: T,
  option: view(T),
) {
  <div class="choice">
    <span aria-hidden="true">{label}</span>
    <div class="segmented" role="group" aria-label={label}>
      for index, each in options key index {
        <button type="button" aria-pressed={each == chosen} on.click={on.choose(each)}>
          option(each)
        </button>
      }
    </div>
  </div>
}
