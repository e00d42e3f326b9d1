// What the dealer records when an appliance is sold. A form shows the message after each `where`.
import email { Email }
import time { Date }

pub table Kind | label: Str {
  washer       | "Washing machine"
  dryer        | "Dryer"
  dishwasher   | "Dishwasher"
  fridge       | "Refrigerator"
  oven         | "Oven"
  microwave    | "Microwave"
  other        | "Other appliance"
}

pub type Name = Text
  where not it.is_blank() and it.char_count() <= 100, "Enter up to 100 characters."

pub type Months = Int where 0 <= it <= 360, "Enter a number of months, from 0 to 360."

pub data Sale {
  owner_name: Name,
  owner_email: Email,
  kind: Kind = :washer,
  model: Name,
  serial: Name,
  sold_on: Date,
  parts_months: Months,
  labor_months: Months,
}
