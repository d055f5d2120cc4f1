// The sample code's figures. Each takes effect as soon as it's entered.
import ./inspection
import ./rules/code { Code, Use }

fn amend(make_change: fn(edit Code)) { inspection.change(survey => make_change(edit survey.code)) }

pub view CodeEditor() {
  code = inspection.code

  <div class="code">
    <p class="muted">
      "These figures are made up. Change them to match the code that you work to."
    </p>
    <fieldset>
      <legend>"Doors and corridors"</legend>
      <Row label="Door width per person" unit="mm">
        <input
          inputmode="decimal"
          value={code.door_width_each}
          on.change={amend(it => it.door_width_each = value)}
        />
      </Row>
      <Row label="Corridor width per person" unit="mm">
        <input
          inputmode="decimal"
          value={code.corridor_width_each}
          on.change={amend(it => it.corridor_width_each = value)}
        />
      </Row>
      <Row label="Narrowest door that counts" unit="mm">
        <input
          inputmode="numeric"
          value={code.narrowest_door}
          on.change={amend(it => it.narrowest_door = value)}
        />
      </Row>
    </fieldset>
    <fieldset>
      <legend>"Losing an exit"</legend>
      <Row label="May depend on one doorway" unit="people">
        <input
          inputmode="numeric"
          value={code.single_exit_allowance}
          on.change={amend(it => it.single_exit_allowance = value)}
        />
      </Row>
      <small>"Any larger crowd has to get out whichever door is lost."</small>
    </fieldset>
    <fieldset>
      <legend>"Walking"</legend>
      <Row label="Longest walk to an exit" unit="m">
        <input
          inputmode="decimal"
          value={code.longest_walk}
          on.change={amend(it => it.longest_walk = value)}
        />
      </Row>
      <Row label="Longest dead end" unit="m">
        <input
          inputmode="decimal"
          value={code.longest_dead_end}
          on.change={amend(it => it.longest_dead_end = value)}
        />
      </Row>
      <small>
        "Each space on the way is crossed from corner to corner. A dead end stops where there are two independent routes."
      </small>
    </fieldset>
    <fieldset>
      <legend>"Floor area per person"</legend>
      for use in Use.all {
        area = code.area_each(use) else continue
        <Row label={use.label} unit="m²">
          <input
            inputmode="decimal"
            value={area}
            on.change={amend(it => it.set_area_each(use, value))}
          />
        </Row>
      }
    </fieldset>
    <button disabled={code == Code {}} on.click={amend(it => it = Code {})}>
      "Restore the sample figures"
    </button>
  </div>
}

view Row(label: Str, unit: Str, children: view()) {
  <label class="figure-row"><span>"{label} "<small>"({unit})"</small></span>children()</label>
}
