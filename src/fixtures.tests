// What several modules' tests set up. It calls the program, so it's kept out of model.tests.
import big { Nat }
import ./codebook { Codebook }
import ./model { Model }
import ./scanner { Scanner }
import ./serials { Serials }

pub fn nat(number: Int) -> Nat { Nat.from_u64(u64(number)) }

// A codebook, with the length and the patterns that the model says it should use.
pub data SmallBook { book: Codebook, length: Size, used: List<Text> }

// A small book's serials start at 50, so that a position in `used` can't pass for a serial.
pub fn serial_at(position: Int) -> Nat { nat(50 + position) }

// Returns a book for each of these numbers of serials that fits in `longest` dots.
pub fn small_books(model: Model, counts: [Int], longest: Size) -> List<SmallBook> {
  by_length = List.filled_by(longest + 1, length => model.patterns(length))
  counts.filter_map(count => {
    length = try by_length.find_where(patterns => patterns.size >= count)
    serials = Serials { first: serial_at(0), last: serial_at(count - 1) }
    book = Codebook(Scanner(model.rules()), serials, 10_000)
    SmallBook { book, length, used: by_length[length][..count] }
  })
}
