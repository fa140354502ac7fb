// A ewe's milk, in milliliters.

// A lamb in the straw uses up this much each minute.
pub const appetite = 3

const first_milk_per_lamb = 60
const room_per_lamb = 150

// How many lambs a ewe has the milk for.
pub type Feeds = Int where 0 <= it <= 3

pub type Udder { pub readonly feeds: Feeds, pub readonly made: Int, pub readonly given: Int }
  // She never gives more milk than she has made.
  claim 0 <= @given <= @made

pub fn Udder.new(feeds: Feeds) -> Udder { Udder { feeds, made: 0, given: 0 } }

pub fn Udder.stock(self) -> Int { @made - @given }

pub fn Udder.room(self) -> Int { @feeds * room_per_lamb }

// The milk that's ready for her lambs when they're born.
pub fn Udder.come_into_milk(edit self) { @make(@feeds * first_milk_per_lamb) }

// She makes a little more than her lambs use, so that one who has gone short can catch up.
pub fn Udder.make_for_a_minute(edit self) { @make(@feeds * appetite + 1) }

// A full udder makes no more, and nor does a dry one, which has no room.
fn Udder.make(edit self, amount: Size) { @made += min(amount, max(@room() - @stock(), 0)) }

// Gives as much as she can of what's wanted, and returns how much that was.
pub fn Udder.give(edit self, wanted: Size) -> Size {
  claim result == min(wanted, old @made - old @given)
  claim @given == old @given + result and @made == old @made

  amount = min(wanted, @stock())
  @given += amount
  amount
}
