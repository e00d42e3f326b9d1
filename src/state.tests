// Samples for other tests, since only this module can build a State.
pub fn empty_state() -> State { State {} }

pub fn state_with_people() -> State {
  var db = State {}
  for name in ["ann", "bo", "tom", "cleo", "meg"] {
    db.add_person(name, "Someone", "{name}@example.com")
  }

  db
}
