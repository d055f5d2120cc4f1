// A form's field for a figure, which says what's allowed when it refuses one.
import ./figures { Kind }

// The figure is none for as long as the text isn't one. The form may refuse one too, if its limit
// depends on another field.
pub view FormFigure<T: Copy + Owned + Equal>(
  label: Str,
  kind: Kind<T>,
  edit figure: T?,
  is_too_large: Bool = false,
  ...input,
) {
  var typed = ""

  // Nearly every figure is out of range while it's half typed, so it isn't marked until it's
  // entered.
  var is_entered = false

  // The form may set the figure itself, which then replaces what was typed.
  live text: Text = if @figure is some(figure) and kind.read(@typed) != figure {
    kind.text(figure)
  } else {
    copy @typed
  }
  live is_refused = (@figure is none or is_too_large) and not @text.is_empty()

  fn hear(text: Str) {
    (@typed, @is_entered) = (text, false)
    @figure = kind.read(text)
  }

  <div class="form-figure">
    <label>
      {label}
      <input
        required
        aria-invalid={@is_refused and @is_entered}
        value={@text}
        on.input={hear(value)}
        on.change={@is_entered = true}
        ...
      />
    </label>
    if @is_refused {
      <small role="alert" class={if @is_entered { "danger" } else { "muted" }}>
        {kind.allowed}
      </small>
    }
  </div>
}
