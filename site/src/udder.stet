// A ewe's milk, in milliliters.

// A lamb in the straw uses up this much each minute.
pub const appetite = 3

const first_milk_per_lamb = 60
const room_per_lamb = 150

// How many lambs a ewe has the milk for.
pub type Feeds = Int where 0 <= it <= 3

pub type Udder { pub readonly feeds: Feeds, pub readonly made: Int, pub readonly given: Int }
  // She never gives more milk than she has made.
  claim 0 <= @given <= @made

  // An udder holds 150 ml for each lamb that she can feed, and a dry ewe never makes a drop.
  claim @made - @given <= 150 * @feeds
  claim if @feeds == 0 { @made == 0 }
  claim every method { @feeds == old @feeds }

pub fn Udder.new(feeds: Feeds) -> Udder { Udder { feeds, made: 0, given: 0 } }

pub fn Udder.stock(self) -> Int { @made - @given }

pub fn Udder.room(self) -> Int { @feeds * room_per_lamb }

// The milk that's ready for her lambs when they're born.
pub fn Udder.come_into_milk(edit self) {
  claim has_made(old self, self, 60 * @feeds) and @given == old @given

  @make(@feeds * first_milk_per_lamb)
}

// She makes a little more than her lambs use, so that one who has gone short can catch up.
pub fn Udder.make_for_a_minute(edit self) {
  claim has_made(old self, self, 3 * @feeds + 1) and @given == old @given

  // However hard she has been sucked, a minute leaves her with what her lambs use in one.
  claim @stock() >= @feeds * appetite

  @make(@feeds * appetite + 1)
}

// She has made this much, or as much of it as there was room for.
pub spec fn has_made(before: Udder, after: Udder, amount: Int) -> Bool {
  after.made == min(before.made + amount, before.given + 150 * before.feeds)
    and after.feeds == before.feeds
}

// A full udder makes no more, and nor does a dry one, which has no room.
fn Udder.make(edit self, amount: Size) { @made += min(amount, max(@room() - @stock(), 0)) }

// Gives as much as she can of what's wanted, and returns how much that was.
pub fn Udder.give(edit self, wanted: Size) -> Size {
  claim result == min(wanted, old @made - old @given)
  claim @given == old @given + result and @made == old @made

  amount = min(wanted, @stock())
  @given += amount
  amount
}
