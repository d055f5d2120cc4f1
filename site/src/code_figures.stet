// The code's figures, as the inspector sees them. The editor and the question about a file's code
// both take their labels, units and order from here.
import ./figures { Kind, allowance, density, distance, door_width, width_each }
import ./report/wording
import ./rules/code { Allowance, Code, Density, Use }

pub data Section { key legend: Text, figures: List<Figure>, hint: Text? = none }

pub data Figure {
  key field: Field,
  label: Text,
  unit: Text,
  // Its value, as it's typed.
  text: Text,
  has_decimals: Bool,
  // What to say if a value is refused.
  allowed: Text,
  // A sentence has no legend above it, so it may need a fuller name. `amount` has the unit too.
  name: Text,
  amount: Text,
}

pub type Field =
  | door_width_each
  | corridor_width_each
  | narrowest_door
  | single_exit_allowance
  | longest_walk
  | longest_dead_end
  | area_each(Use)

const areas_legend = "Floor area per person"

pub fn in_sections(code: Code) -> List<Section> {
  [
    Section {
      legend: "Doors and corridors",
      figures: [
        Figure(:door_width_each, "Door width per person", width_each, code.door_width_each),
        Figure(
          :corridor_width_each,
          "Corridor width per person",
          width_each,
          code.corridor_width_each,
        ),
        Figure(:narrowest_door, "Narrowest door that counts", door_width, code.narrowest_door),
      ],
      hint: "A room needs the corridor width too, for each person who passes through it.",
    },
    Section {
      legend: "Losing an exit",
      figures: [allowance_figure(code.single_exit_allowance)],
      hint: "Any larger crowd has to get out whichever door is lost.",
    },
    Section {
      legend: "Walking",
      figures: [
        Figure(:longest_walk, "Longest walk to an exit", distance, code.longest_walk),
        Figure(:longest_dead_end, "Longest dead end", distance, code.longest_dead_end),
      ],
      hint: "Walks go in straight legs, and from corner to corner only where a door isn't placed. A dead end stops where there are two independent routes.",
    },
    Section {
      legend: areas_legend,
      figures: Use.all.filter_map(use => area_figure(use, try code.area_each(use))),
    },
  ]
}

pub fn of_code(code: Code) -> List<Figure> {
  in_sections(code).flat_map(section => copy section.figures)
}

fn Figure.new<T>(field: Field, label: Str, kind: Kind<T>, value: T) -> Figure {
  text = kind.text(value)
  Figure {
    field,
    label,
    unit: kind.unit,
    text,
    has_decimals: kind.has_decimals,
    allowed: kind.allowed,
    name: label,
    amount: "{text} {kind.unit}",
  }
}

fn allowance_figure(count: Allowance) -> Figure {
  figure = Figure(:single_exit_allowance, "May depend on one doorway", allowance, count)
  Figure { ..figure, amount: wording.people(count) }
}

fn area_figure(use: Use, area: Density) -> Figure {
  Figure {
    ..Figure(:area_each(use), use.label, density, area),
    name: "{areas_legend}, {use.label}",
  }
}

// The code with what was typed in this field, unless that's refused.
pub fn Field.entered(self, typed: Str, take code: Code) -> Code? {
  match self {
    :door_width_each => code.door_width_each = try width_each.read(typed)
    :corridor_width_each => code.corridor_width_each = try width_each.read(typed)
    :narrowest_door => code.narrowest_door = try door_width.read(typed)
    :single_exit_allowance => code.single_exit_allowance = try allowance.read(typed)
    :longest_walk => code.longest_walk = try distance.read(typed)
    :longest_dead_end => code.longest_dead_end = try distance.read(typed)
    :area_each(use) => code.set_area_each(use, try density.read(typed))
  }

  code
}
