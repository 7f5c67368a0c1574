// Which yarn's front page is open, if any.
import ./evening
import ./rules/tale { Tale }
import ./saving/save

var open_year: Int? = none

// The year and the yarn that are being read in place of the contest, as long as the club has them.
pub live open: (Int, Tale)? = if @open_year is some(year)
    and save.club.yarn_of(year) is some(yarn) {
  (year, yarn)
} else {
  none
}

pub fn swear() {
  year = save.club.year()
  if save.apply(:finish, save.club) { read_yarn(year) }
}

pub fn read_yarn(year: Int) {
  evening.put_down()
  @open_year = year
}

pub fn return_to_hall() { @open_year = none }
