// Why a change to a plan can't be made, in the words that the page shows.
pub table Refusal | reason: Str {
  too_few         | "A route needs a start and an end."
  crowded         | "Each route point has to be at least 1 m from the next."
  too_long        | "A route can be up to 500 m long, from point to point."
  off_site        | "The site ends 1,000 m from its middle."
  bad_size        | "Each side of a booth has to be from 0.2 to 100 m."
}
