// Phrases that several screens use.
import locale
import ../../share/running_order { Title }
import ../../share/stage_jobs { Job }

// As in “Mugs” and “Big pans”.
pub fn quoted_titles(titles: [Title]) -> Text { locale.list(titles.map(title => "“{title}”")) }

pub fn not_ticked(jobs: [Job]) -> Text {
  titles = quoted_titles(jobs.map(job => job.details.title))
  "{titles} {if jobs.size == 1 { "isn't" } else { "aren't" }} ticked."
}
