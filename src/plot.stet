// A chart with every boat's circle worked out. One request may compare each circle with thousands
// of others, and reading a row each time would be most of its work.
import ./chart { Chart }
import ./ledge { Ledge, LedgeNumber }
import ./mooring { Number }
import ./swing { Circle }

pub data Plotted { number: Number, circle: Circle }
pub data PlottedLedge { number: LedgeNumber, ledge: Ledge }

// The circles are those at low water. Both lists are in the order of their numbers.
pub type Plot {
  pub readonly chart: read Chart,
  pub readonly circles: List<Plotted>,
  pub readonly ledges: List<PlottedLedge>,
}
  claim every plotted in @circles { circle_at(@chart, plotted.number) == plotted.circle }
  claim every number: Number {
    if circle_at(@chart, number) is not none { @circles.any(plotted => plotted.number == number) }
  }
  claim every plotted in @ledges { @chart.ledges.row(plotted.number) == plotted.ledge }
  claim every number: LedgeNumber {
    if @chart.ledges.row(number) is not none { @ledges.any(plotted => plotted.number == number) }
  }

spec fn circle_at(chart: Chart, number: Number) -> Circle? { chart.moorings.row(number)?.circle() }

pub fn Plot.new(chart: Chart) -> Plot {
  claim identical(result.chart, chart)

  var circles = List<Plotted>()
  for row in chart.moorings.all() {
    if row.value().circle() is some(circle) { circles.push(Plotted { number: row.key(), circle }) }
  }

  var ledges = List<PlottedLedge>()
  for row in chart.ledges.all() {
    ledges.push(PlottedLedge { number: row.key(), ledge: row.value() })
  }

  Plot { chart, circles, ledges }
}
