// The sample code's figures. Each takes effect as soon as it's entered.
import widgets/toasts
import ./code_figures { Figure }
import ./inspection
import ./rules/code { Code }

fn amend(amended: Code) { inspection.change(survey => survey.code = amended) }

pub view CodeEditor() {
  <div class="code">
    <p class="muted">
      "These figures are made up. Change them to match the code that you work to."
    </p>
    for section in code_figures.in_sections(inspection.code) {
      <fieldset>
        <legend>{section.legend}</legend>
        for figure in section.figures { <Row figure={figure}/> }
        if section.hint is some(hint) { <small>{hint}</small> }
      </fieldset>
    }
    <button disabled={inspection.has_sample_code} on.click={amend(Code {})}>
      "Restore the sample figures"
    </button>
  </div>
}

// A value that's refused is put back.
view Row(figure: Figure) {
  fn enter(typed: Str) {
    if figure.field.entered(typed, inspection.code) is some(amended) {
      amend(amended)
    } else {
      toasts.show("“{typed}” wasn't taken. {figure.allowed}", kind: :error, duration: 10s)
    }
  }

  <label class="figure-row">
    <span>"{figure.label} "<small>"({figure.unit})"</small></span>
    <input
      inputmode={if figure.has_decimals { "decimal" } else { "numeric" }}
      value={figure.text}
      on.change={enter(value)}
    />
  </label>
}
