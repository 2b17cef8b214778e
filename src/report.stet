// What a report of an interferer may say, whether it comes from a client or from a file.
import ./band { Band, mhz }
import ./interference { Interferer }

pub const max_name_size = 24
const max_gigahertz = 4
const min_dbm = -150
const max_dbm = -30

pub type Report = Interferer
  where it.origin is :reported
    and is_name(it.name)
    and it.band.high <= max_gigahertz * 1000 * mhz
    and min_dbm <= it.dbm <= max_dbm

// Those rules, as a user is told them.
pub const report_usage: Text = "NAME LOW HIGH DBM, where NAME is 1 to {max_name_size} of a-z, 0-9 and _ and isn't none, LOW is below HIGH, HIGH is at most {max_gigahertz}GHz, and DBM is a whole number from {min_dbm} to {max_dbm}"

// This is none if the report would break a rule.
pub fn checked_report(name: Str, band: Band, dbm: Int) -> Report? {
  if band.low >= band.high { return none }
  Report.of(Interferer { name, band, dbm, origin: :reported })
}

// A spectrum puts commas between names, and says `none` of a channel that has no interferer.
fn is_name(word: Str) -> Bool {
  1 <= word.size <= max_name_size
    and word != "none"
    and word.bytes.all(byte => byte is 'a'..='z' | '0'..='9' | '_')
}
