// What the tests of several modules share.
import ./history { History }
import ./orders { Orders }

// A seed's history, swum as far as a season under the orders in a file.
pub fn swum_to(seed: Int, season: Int, file: Str = "") -> History {
  book = Orders.parse(file)
  var history = History(seed, book.given_in(1))
  for number in 2..=season { history.advance(book.given_in(number)) }
  history
}
