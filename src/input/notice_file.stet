// Reads outages, derates and must-run notices, for the units and hours of the other two files.
import csv
import /src/notices { Kind, Notice }
import /src/units { Megawatts, Unit }
import ./forecast_file { label_key }
import ./names { name_key }
import ./rows { Invalid, each_row }

type KindName = out | max | run

data NoticeRow { unit: Text, kind: KindName, from: Text, to: Text, mw: Megawatts? }

NoticeRow is csv.Csv

fn NoticeRow.read_kind(self) -> Kind {
  match (@kind, @mw) {
    (:out, none) => :out
    (:out, some(_)) => fail Invalid("the kind is out, so mw has to be empty")
    (:max, none) => fail Invalid("the kind is max, so mw has to be filled in")
    (:max, some(megawatts)) => :max(megawatts)
    (:run, megawatts) => :run(megawatts)
  }
}

// `labels` has the name of each hour of the forecast.
pub fn read_notices(text: Str, fleet: [Unit], labels: [Text]) -> List<Notice> {
  require labels.size > 0

  // A file may have no rows. So if its header was left out, its one notice would be lost unseen.
  rows.require_columns(text, csv.column_names<NoticeRow>())

  unit_numbers = Map.of(List.filled_by(fleet.size, at => at), at => (name_key(fleet[at].name), at))
  hour_numbers = Map.of(List.filled_by(labels.size, at => at), at => (label_key(labels[at]), at))
  (first_label, last_label) = (labels[0], labels[labels.size - 1])
  in_forecast = "has to be one of the forecast's hours, {first_label} to {last_label}"

  var list = List<Notice>()
  each_row<NoticeRow>(text, row => {
    unit = unit_numbers.get(name_key(row.unit)) else fail Invalid("no unit has that name")
    first = hour_numbers.get(label_key(if row.from.is_empty() { first_label } else { row.from }))
      else fail Invalid("from {in_forecast}")
    last = hour_numbers.get(label_key(if row.to.is_empty() { last_label } else { row.to }))
      else fail Invalid("to {in_forecast}")
    if first > last { fail Invalid("from is after to") }
    list.push(Notice { unit, kind: row.read_kind(), first, last })
  })

  list
}
