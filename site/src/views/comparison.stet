// A table of each selected vehicle's figures.
import fields
import extra/data_table { column }
import ../rules/clearance { Gap, wide_gap }
import ../rules/geometry { Point }
import ../rules/report { Report }
import ../rules/swept { area_of, greatest_cut_in, thinned }
import ../rules/vehicle { Paint }
import ./words

data Figures { run: Int, name: Text, paint: Paint, gap: Gap, cut_in: F64, area: F64 }
Figures is fields.Fields

fn figures_of(report: Report, index: Size, swept: [List<Point>]) -> Figures {
  (vehicle, poses) = (report.runs[index].vehicle, report.runs[index].poses)
  Figures {
    run: index,
    name: vehicle.name,
    paint: vehicle.paint,
    gap: report.tightest_for(index)?.gap else wide_gap,
    cut_in: greatest_cut_in(thinned(poses, 0.3), 1.5 * vehicle.length()),
    area: area_of(swept),
  }
}

pub view Comparison(report: Report, swept_ground: [List<List<Point>>]) {
  live rows =
    List.filled_by(report.runs.size, index => figures_of(report, index, swept_ground[index]))
  live columns = [
    column("name", "Vehicle", width: 122, cell_class: "wrap"),
    column("gap", "Tightest", width: 90),
    column("cut_in", "Cut-in", width: 76),
    column("area", "Swept", width: 76),
  ]
  live table = data_table.table(@rows, row => "{row.run}", @columns, is_paged: false)

  <data_table.Table table={@table} label="Figures by vehicle" cards={false} class="comparison">
    view cell(row, field) {
      match field {
        "name" => <span><i class="swatch paint-{row.paint.name}"></i>{row.name}</span>
        "gap" => "{words.gap(row.gap)}"
        "cut_in" => "{row.cut_in.to_fixed(2)} m"
        else => "{row.area.to_fixed(0)} m²"
      }
    }
  </data_table.Table>
  <p class="footnote">
    "Cut-in is the furthest that the rear axle strays from the front axle's line. Swept is the shaded ground, on which dashes trace the rear wheels."
  </p>
}
