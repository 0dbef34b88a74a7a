// A scene's clock, its store and its screens.
import test_tabs { BrowserTab }
import server/scenarios { checkpoint, stored_rows, wait }

pub fn wait_until(time: Moment) { wait(Duration.from_ms(time.ms() - checkpoint().at)) }

// This leaves out the tables of Stet's libraries, which have the accounts.
pub fn tables_that_mention(person_id: Str) -> List<Text> {
  stored_rows()
    .filter(row => row.key.contains(person_id) or row.value.contains(person_id))
    .map(row => copy row.table)
    .filter(name => not name.starts_with("kit_"))
    .sorted()
}

// The labels of all the buttons and links that show.
pub fn buttons_on(tab: BrowserTab) -> List<Text> {
  labels = tab.screen().replace(", disabled]", "]").split('[').list().map(it => Text(it.cut(']').0))
  labels[1..].map(label => Text(label.cut(':').0))
}
