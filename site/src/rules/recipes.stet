// Formulas to start from, for the sample searches.
pub const starter: Str = """
  3 * title_match
  + 2 * body_match
  + 1.5 * decay(age_days, 90)      # freshness
  + 0.6 * cap(log(1 + clicks), 4)  # popularity
  + 0.2 * (rating ?? 3)            # unrated is 3
  - if spam > 0.6 then 2 else 0
  """
