// Why a change to a plan can't be made, in the words that the page shows.
pub table Refusal | reason: Str {
  too_few         | "A route needs a start and an end."
  crowded         | "Each route point has to be at least 1 m from the next."
  too_long        | "A route can be up to 500 m long, from point to point."
  off_site        | "The site ends 1,000 m from its middle. East and South have to be from -1,000 to 1,000 m."
  bad_size        | "Each side of a booth has to be from 0.2 to 100 m."
  bad_bearing     | "A bearing or a heading has to be from 0° to 360°."
  bad_radius      | "A corner radius has to be from 0 to 50 m."
  bad_margin      | "The wanted clearance has to be from 0 to 3 m."
  ninth_route     | "A plan can have up to 8 routes."
  only_route      | "A plan needs a route, so its only one can't be removed."
  blank_name      | "A route needs a name."
  taken_name      | "Another route already has that name."
}
