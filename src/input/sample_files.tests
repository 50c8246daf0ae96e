// Files for the readers' tests to share.
import /src/notices { Notice }
import /src/samples { units_header }
import ./notice_file { read_notices }
import ./unit_file { read_fleet }

pub const row = "Coal 1,10,90,20,3,4,5.25,60,700,1,800,2,9,on,12,50\n"

pub fn fleet_problem(rows: Str, separator: Str = ",") -> Text {
  _ = read_fleet(units_header.replace(",", separator) + rows) catch e { return e.message }
  "accepted"
}

pub const notices_header = "unit,kind,from,to,mw\n"
pub const night: List<Text> = ["23:00", "00:00+1", "01:00+1"]

pub fn notices_in(text: Str, labels: [Text] = night) -> List<Notice> {
  read_notices(text, read_fleet(units_header + row.replace("Coal 1", "Gas") + row), labels)
}
