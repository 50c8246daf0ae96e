// Reads outages, derates and must-run notices, for the units and hours of the other two files.
import csv
import /src/notices { Kind, Notice }
import /src/units { Megawatts, Unit }
import ./forecast_file { Forecast }
import ./names { name_key }
import ./rows { Invalid, each_row }

type KindName = out | max | run

data NoticeRow { unit: Text, kind: KindName, from: Text, to: Text, mw: Megawatts? }

NoticeRow is csv.Csv

fn NoticeRow.read_kind(self) -> Kind {
  match (@kind, @mw) {
    (:out, none) => :out
    (:out, some(_)) => fail Invalid("the kind is out, so mw has to be empty")
    (:max, none) => fail Invalid("the kind is max, so mw has to be filled in")
    (:max, some(megawatts)) => :max(megawatts)
    (:run, megawatts) => :run(megawatts)
  }
}

pub fn read_notices(text: Str, fleet: [Unit], forecast: Forecast) -> List<Notice> {
  // A file may have no rows. So if its header was left out, its one notice would be lost unseen.
  rows.require_columns(text, csv.column_names<NoticeRow>())

  unit_numbers = Map.of(List.filled_by(fleet.size, at => at), at => (name_key(fleet[at].name), at))
  var list = List<Notice>()
  each_row<NoticeRow>(text, row => {
    unit = unit_numbers.get(name_key(row.unit)) else fail Invalid("no unit has that name")
    first = if row.from.is_empty() { 0 } else { forecast.find_hour(row.from, "from") }
    last = if row.to.is_empty() { forecast.last_hour() } else { forecast.find_hour(row.to, "to") }
    if first > last { fail Invalid("from is after to") }
    list.push(Notice { unit, kind: row.read_kind(), first, last })
  })

  list
}
