// What's shared by the routes that read a capture's own pages and those that read an edition's.
import error
import tasks
import server/http
import ./packets { Magazine }

// ## Lists

pub data Filter is http.Query { magazine: Magazine? = none }

// ## Downloads

// The largest capture's rows are read in one stretch of about 100 ms, which on a slow or busy
// machine passes the usual limit of 250 ms.
pub const download_options = http.Options { priority: :low, cpu: 10s }

// A row such as "=====" would run as a formula in a spreadsheet, so it gets a ' in front. One may
// also go inside a row, after a comma or a semicolon, where a spreadsheet that's set to another
// separator would start a cell: "a;=b" becomes "a;'=b". The exact text has neither.
pub data Wanted is http.Query { exact: Bool = false }

// A large sheet would otherwise hold up the core's other requests.
pub fn let_others_run(line_at: Int) {
  if line_at % 1_000 == 0 and not tasks.yield_now() {
    fail error.unavailable("the download was canceled")
  }
}
