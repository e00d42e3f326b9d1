// A parts list for a new dealer to start from.
import ../share/money { Price }
import ../share/part { Part }
import ../share/sale { Kind, Name }

fn part(kind: Kind, name: Name, price: Price) -> Part { Part { kind, name, price } }

pub fn all() -> List<Part> {
  [
    part(:washer, "Control board", 165),
    part(:washer, "Door lock", 34),
    part(:washer, "Door seal", 58),
    part(:washer, "Drain pump", 64),
    part(:washer, "Drive belt", 22),
    part(:washer, "Drum bearings", 88),
    part(:washer, "Motor", 210),
    part(:dryer, "Drive belt", 19),
    part(:dryer, "Heating element", 72),
    part(:dryer, "Thermal fuse", 14),
    part(:dishwasher, "Circulation pump", 118),
    part(:dishwasher, "Door latch", 27),
    part(:dishwasher, "Drain pump", 54),
    part(:dishwasher, "Inlet valve", 36),
    part(:fridge, "Compressor", 320),
    part(:fridge, "Door gasket", 66),
    part(:fridge, "Evaporator fan", 57),
    part(:fridge, "Thermostat", 42),
    part(:oven, "Bake element", 49),
    part(:oven, "Fan motor", 76),
    part(:oven, "Temperature sensor", 29),
    part(:microwave, "Door switch", 12),
    part(:microwave, "Magnetron", 95),
  ]
}
