// The network that is being worked on, which is saved in the browser.
import storage
import ../examples { Example }
import ../rules/connections
import ../rules/report

live saved = storage.slot("mirrors", Example.worldwide.network())

pub live network = @saved.value
pub live standings = report.standings(@network)
pub live overloads = connections.overloads(@network)
