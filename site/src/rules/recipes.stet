// Formulas to start from, for the sample searches.
pub const starter: Str = """
  3 * title_match
  + 2 * body_match
  + 1.5 * decay(age_days, 90)      # freshness
  + 0.6 * cap(log(1 + clicks), 4)  # popularity
  + 0.2 * (rating ?? 3)            # unrated is 3
  - if spam > 0.6 then 2 else 0
  """

const boosted: Str = """
  # The text match, scaled by trust and by popularity
  (title_match + 3 * body_match)
    * (1 - spam)
    * (1 + 0.5 * saturate(clicks ?? 100, 2000))
  """

const news: Str = """
  2 * body_match
  + if has(age_days) and age_days <= 7
    then 1.5 * gauss(age_days, 3) else 0
  - 3 * spam ^ 2
  """

pub table Recipe | title: Str                   | formula: Str {
  weighted       | "A weighted sum"             | starter
  text_only      | "Text match alone"           | "2 * title_match\n+ 1 * body_match"
  multiplied     | "Boosts that multiply"       | boosted
  breaking       | "Breaking news first"        | news
  fragile        | "A formula that often fails" | "log(clicks)\n+ 10 / age_days\n+ 0.5 * rating"
}
