// Plans that the tests of several modules share.
import ./plan { Plan, parse_plan }

const village_bytes: [u8] = embed "../examples/village.json"

pub fn village_json() -> Text { village_bytes.utf8_lossy() }

pub fn village() -> Plan {
  parse_plan(village_bytes) catch e { panic("the example is invalid: {e}") }
}
