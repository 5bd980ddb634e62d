// Phrases that several screens use.
import locale
import ../../share/running_order { Title }

// As in “Mugs” and “Big pans”.
pub fn quoted_titles(titles: [Title]) -> Text { locale.list(titles.map(title => "“{title}”")) }
