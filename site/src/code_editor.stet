// The sample code's figures. Each takes effect as soon as it's entered.
import ./figure_fields { LiveFigure }
import ./figures
import ./inspection
import ./rules/code { Code, Use }

fn amend(make_change: fn(edit Code)) { inspection.change(survey => make_change(edit survey.code)) }

pub view CodeEditor() {
  code = inspection.code

  <div class="code">
    <p class="muted">
      "These figures are made up. Change them to match the code that you work to."
    </p>
    <fieldset>
      <legend>"Doors and corridors"</legend>
      <Row label="Door width per person" unit="mm">
        <LiveFigure
          inputmode="decimal"
          kind={figures.width_each}
          figure={code.door_width_each}
          on.enter={amend(it => it.door_width_each = value)}
        />
      </Row>
      <Row label="Corridor width per person" unit="mm">
        <LiveFigure
          inputmode="decimal"
          kind={figures.width_each}
          figure={code.corridor_width_each}
          on.enter={amend(it => it.corridor_width_each = value)}
        />
      </Row>
      <Row label="Narrowest door that counts" unit="mm">
        <LiveFigure
          inputmode="numeric"
          kind={figures.door_width}
          figure={code.narrowest_door}
          on.enter={amend(it => it.narrowest_door = value)}
        />
      </Row>
      <small>"A room needs the corridor width too, for each person who passes through it."</small>
    </fieldset>
    <fieldset>
      <legend>"Losing an exit"</legend>
      <Row label="May depend on one doorway" unit="people">
        <LiveFigure
          inputmode="numeric"
          kind={figures.allowance}
          figure={code.single_exit_allowance}
          on.enter={amend(it => it.single_exit_allowance = value)}
        />
      </Row>
      <small>"Any larger crowd has to get out whichever door is lost."</small>
    </fieldset>
    <fieldset>
      <legend>"Walking"</legend>
      <Row label="Longest walk to an exit" unit="m">
        <LiveFigure
          inputmode="decimal"
          kind={figures.distance}
          figure={code.longest_walk}
          on.enter={amend(it => it.longest_walk = value)}
        />
      </Row>
      <Row label="Longest dead end" unit="m">
        <LiveFigure
          inputmode="decimal"
          kind={figures.distance}
          figure={code.longest_dead_end}
          on.enter={amend(it => it.longest_dead_end = value)}
        />
      </Row>
      <small>
        "Walks go in straight legs, and from corner to corner only where a door isn't placed. A dead end stops where there are two independent routes."
      </small>
    </fieldset>
    <fieldset>
      <legend>"Floor area per person"</legend>
      for use in Use.all {
        area = code.area_each(use) else continue
        <Row label={use.label} unit="m²">
          <LiveFigure
            inputmode="decimal"
            kind={figures.density}
            figure={area}
            on.enter={amend(it => it.set_area_each(use, value))}
          />
        </Row>
      }
    </fieldset>
    <button disabled={inspection.has_sample_code} on.click={amend(it => it = Code {})}>
      "Restore the sample figures"
    </button>
  </div>
}

view Row(label: Str, unit: Str, children: view()) {
  <label class="figure-row"><span>"{label} "<small>"({unit})"</small></span>children()</label>
}
