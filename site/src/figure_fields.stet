// The fields that take a figure. Each says what's allowed when it refuses one.
import widgets/toasts
import ./figures { Kind }

// For a form, whose figure is none for as long as the text isn't one. The form may refuse
// one too, if its limit depends on another field.
pub view FormFigure<T: Copy + Owned + Equal>(
  label: Str,
  kind: Kind<T>,
  edit figure: T?,
  is_too_large: Bool = false,
  ...input,
) {
  var typed = ""

  // Nearly every figure is out of range while it's half typed, so it isn't marked until it's
  // entered.
  var is_entered = false

  // The form may set the figure itself, which then replaces what was typed.
  live text: Text = if @figure is some(figure) and kind.read(@typed) != figure {
    kind.text(figure)
  } else {
    copy @typed
  }
  live is_refused = (@figure is none or is_too_large) and not @text.is_empty()

  fn hear(text: Str) {
    (@typed, @is_entered) = (text, false)
    @figure = kind.read(text)
  }

  <div class="form-figure">
    <label>
      {label}
      <input
        required
        aria-invalid={@is_refused and @is_entered}
        value={@text}
        on.input={hear(value)}
        on.change={@is_entered = true}
        ...
      />
    </label>
    if @is_refused {
      <small role="alert" class={if @is_entered { "danger" } else { "muted" }}>
        {kind.allowed}
      </small>
    }
  </div>
}

// For a figure that takes effect as soon as it's entered. One that's refused is put back.
pub view LiveFigure<T: Copy + Owned>(kind: Kind<T>, figure: T, on.enter: T, ...input) {
  fn enter(typed: Str) {
    if kind.read(typed) is some(entered) {
      on.enter(entered)
    } else {
      toasts.show("“{typed}” wasn't taken. {kind.allowed}", kind: :error, duration: 10s)
    }
  }

  <input value={kind.text(figure)} on.change={enter(value)} .../>
}
