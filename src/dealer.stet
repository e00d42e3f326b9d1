// The dealer's settings, as they're saved.
import json { Json }
import time { Date }
import tzdata
import ../share/money { Currency, Price }
import ../share/sale { Months, Name }

// The rate and the months only fill in forms, so changing them alters nothing that's been saved.
pub data Dealer {
  name: Name = "Still Covered",
  time_zone: Text = "UTC",
  currency: Currency = :usd,
  hourly_rate: Price = 80,
  parts_months: Months = 24,
  labor_months: Months = 12,
}

pub Dealer is Json

// The date on the dealer's calendar, which is the one that all cover goes by.
pub fn Dealer.day_at(self, moment: Moment) -> Date {
  local_zone = tzdata.load(@time_zone) else panic("only a known time zone is saved")
  local_zone.to_local(moment).date
}
