// The ward files that the scenes load, as in `nurses("ann bo").with_rota("ann", ["MON"])`.
import json { Json }
import ./calendar

pub data WardFile is Json {
  min_rest: Text,
  weekly_limit: Text? = none,
  rounds: List<Stage>? = none,
  staff: List<Entry>,
}

pub data Stage { until: Text, ask: Int, open_for: Text }

pub data Entry {
  name: Text,
  contact: Text,
  roles: List<Text>,
  shifts: List<List<Text>> = [],
  leave: List<List<Text>> = [],
}

pub fn nurses(names: Str = "ann bo cy di") -> WardFile {
  staff = names.words().map(name => Entry { name, contact: "{name}@ward", roles: ["nurse"] })
  WardFile { min_rest: "11h", staff }
}

fn WardFile.position(self, name: Str) -> Size {
  @staff.find_where(it => it.name == name) else panic("a scene names someone on its staff")
}

fn start_and_end(span: Str) -> List<Text> { calendar.in_full(span).words().map(it => "{it}") }

// Adds to the shifts that this person has.
pub fn WardFile.with_rota(take self, name: Str, shifts: [Str]) -> WardFile {
  at = @position(name)
  for shift in shifts { @staff[at].shifts.push(start_and_end(shift)) }
  self
}

pub fn WardFile.with_leave(take self, name: Str, leave: Str) -> WardFile {
  at = @position(name)
  @staff[at].leave.push(start_and_end(leave))
  self
}

pub fn WardFile.with_no_role(take self, name: Str) -> WardFile {
  at = @position(name)
  @staff[at].roles.clear()
  self
}

pub fn WardFile.with_weekly_limit(take self, limit: Str?) -> WardFile {
  @weekly_limit = limit
  self
}
