// The report's two tables. Each has a row of requirements, and then one for each condition.
import unicode { Align }
import ./controller { Transfer }
import ./disturbance { Figure, Load }
import ./frequency_response { Loop }
import ./machine { Condition, Disturbance, Machine }
import ./margins { Margin, Required }
import ./number { Mark }
import ./nyquist
import ./rounding { as_given, as_read, rounded, three_digits }

table Relation | symbol: Str {
  at_least     | ">="
  at_most      | "<="
}

// A column of figures. `bound` is their margin or limit, if the file states one.
data Column { label: Text, unit: Text, relation: Relation, bound: F64?, mark: Mark }

// The column between the conditions' names and their figures.
data SecondColumn { label: Str, required: Str, align: Align }

fn Column.required_cell(self) -> Text {
  bound = @bound else return "-"
  "{@relation.symbol} {as_given(bound, @mark)}{@unit}"
}

// The bound's digits, if a figure is shown past them. This compares what's printed, since 4.1 min
// is a hair under 246 s.
fn stand_in(shown: Str, bound: F64, mark: Mark, relation: Relation) -> Text? {
  given = as_given(bound, mark)
  is_past = match relation {
    :at_least => as_read(shown, mark) < as_read(given, mark)
    :at_most => as_read(shown, mark) > as_read(given, mark)
  }

  if is_past { given } else { none }
}

// A figure that passes, but was rounded past its bound, is shown as that bound. `meets` tells
// whether the unrounded figure meets a bound.
fn Column.cell(self, shown: Str, meets: fn(F64) -> Bool, prefix: Str = "") -> Text {
  if @bound is some(bound)
      and stand_in(shown, bound, @mark, @relation) is some(digits)
      and meets(bound) {
    return "{digits}{@unit}"
  }

  "{prefix}{shown}{@unit}"
}

// `cells_of` gives all that follows a condition's name in its row.
fn laid_out(
  machine: Machine,
  second: SecondColumn,
  columns: [Column],
  cells_of: fn(Condition) -> List<Text>,
) -> Text {
  var heading: List<Text> = ["condition", second.label]
  var required: List<Text> = ["(required)", second.required]
  var aligns: List<Align> = [:left, second.align]
  for column in columns {
    heading.push(column.label)
    required.push(column.required_cell())
    aligns.push(:right)
  }

  rows = machine.conditions.map(condition => [condition.name] + cells_of(condition))
  unicode.format_table([heading, required] + rows, aligns)
}

fn margin_column(machine: Machine, margin: Margin) -> Column {
  Column {
    label: margin.label,
    unit: margin.unit,
    relation: if margin is :sensitivity { :at_most } else { :at_least },
    bound: machine.margins.first_where(each => each.margin == margin)?.value,
    mark: machine.mark,
  }
}

// The loop has to be stable.
fn margin_cell(machine: Machine, circuit: Loop, margin: Margin) -> Text {
  // It keeps the worst gain and phase margins, so only a sensitivity can be worse.
  value = margins.measure(circuit, margin)
    else return "> {rounded(margin.worst, margin.places, machine.mark)}"
  is_off_scale = margin is :gain and value == margin.best
  margin_column(machine, margin).cell(
    rounded(value, margin.places, machine.mark),
    bound => margins.keeps(circuit, Required { margin, value: bound }),
    prefix: if is_off_scale { "> " } else { "" },
  )
}

pub fn of_margins(machine: Machine, transfer: Transfer) -> Text {
  second = SecondColumn { label: "loop", required: "stable", align: :left }
  columns = Margin.all.map(margin => margin_column(machine, margin))
  laid_out(machine, second, columns, condition => {
    circuit = condition.under(transfer)
    stability = nyquist.stability(circuit)
    word: Text = match stability {
      :stable => "stable"
      :unstable(_) => "unstable"
      :inconclusive => "inconclusive"
    }

    [word] + Margin.all.map(margin => {
      if stability is :stable { margin_cell(machine, circuit, margin) } else { "-" }
    })
  })
}

fn figure_column(machine: Machine, figure: Figure) -> Column {
  Column {
    label: figure.label,
    unit: figure.unit,
    relation: :at_most,
    bound: machine.load_limits().first_where(each => each.figure == figure)?.value,
    mark: machine.mark,
  }
}

fn figure_cell(machine: Machine, figure: Figure, value: F64) -> Text {
  shown = match figure {
    :swing_back => rounded(value.ceil(), 0, machine.mark)
    :peak_deviation | :recovery_time => three_digits(value, machine.mark)
  }

  figure_column(machine, figure).cell(shown, bound => value <= bound)
}

fn figure_cells(machine: Machine, circuit: Loop, load: Load) -> List<Text> {
  if nyquist.stability(circuit) is not :stable { return Figure.all.map(_ => Text("-")) }
  figures = disturbance.measure(circuit, load) else return Figure.all.map(_ => Text("inconclusive"))
  Figure.all.map(figure => figure_cell(machine, figure, figures.of(figure)))
}

pub fn of_load_steps(machine: Machine, given: Disturbance, transfer: Transfer) -> Text {
  second = SecondColumn { label: "load step", required: "-", align: :right }
  columns = Figure.all.map(figure => figure_column(machine, figure))
  laid_out(machine, second, columns, condition => {
    load = given.load_in(condition)
    step = "{as_given(load.step, machine.mark)} %"
    [step] + figure_cells(machine, condition.under(transfer), load)
  })
}
