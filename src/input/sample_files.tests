// Files for the readers' tests to share.
import /src/notices { Notice }
import /src/samples { units_header }
import ./forecast_file { Forecast }
import ./notice_file { read_notices }
import ./unit_file { read_fleet }

pub const row = "Coal 1,10,90,20,3,4,5.25,60,700,1,800,2,9,on,12,50\n"

pub fn fleet_problem(rows: Str, separator: Str = ",") -> Text {
  _ = read_fleet(units_header.replace(",", separator) + rows) catch e { return e.message }
  "accepted"
}

pub const notices_header = "unit,kind,from,to,mw\n"

// One is from 23:00 to 01:00+1, and the other from 0 to 2.
pub const by_clock = Forecast { first: :clock(23), demand: [0, 0, 0] }
pub const by_number = Forecast { first: :number(0), demand: [0, 0, 0] }

pub fn notices_in(text: Str, forecast: Forecast = by_clock) -> List<Notice> {
  read_notices(text, read_fleet(units_header + row.replace("Coal 1", "Gas") + row), forecast)
}
