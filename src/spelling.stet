// Comparing names that different people have typed.
import unicode

// Leaves out capitals, spaces and hyphens, which people don't type consistently.
pub fn key(name: Str) -> Text { unicode.name_key(name).replace(" ", "").replace("-", "") }

expect key(" Drain  PUMP") == key("drain-pump")
expect key("W8-100") != key("W8-101")
