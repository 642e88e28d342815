// Data folders that older builds wrote, in scenes, and some of those builds' replies. Today's code
// can't write them again, so each says which commit did. Every one has the cast's accounts.
import server/scenarios { move_clock, start, write_file }
import ./main
import ./scenes { Cast, log_in, log_in_cast }

// By 795f06d, when every discount was cut to nine places.
pub const nine_place_data = embed "../test/nine_place_data/"

// By 223ae0c, before formats.
pub const one_price_data = embed "../test/one_price_data/"
pub const one_price_replies: [u8] = embed "../test/one_price_replies.txt"

// By 69d0399, before extensions.
pub const fixed_closing_data = embed "../test/fixed_closing_data/"
pub const fixed_closing_replies: [u8] = embed "../test/fixed_closing_replies.txt"

// By 937483b, when far-off dates were taken, and a password couldn't be changed.
pub const far_date_data = embed "../test/far_date_data/"
pub const far_date_replies: [u8] = embed "../test/far_date_replies.txt"

// Starts the server on one of those folders, `after` the time at which scenes begin.
pub fn with_old_data(files: [(Str, [u8])], after: Duration = 0s, scene: fn(Cast)) {
  scenarios.run(main.main, autostart: false, () => {
    for (name, bytes) in files { write_file("data/{name}", bytes) }
    move_clock(after)
    start([])
    scene(log_in_cast())
  })
}

// Each line has an account, a path and an older build's reply.
pub fn expect_replies(recorded: [u8], count: Int) {
  replies = recorded.utf8_lossy()
  expect replies.lines().size == count
  for line in replies.lines() {
    words = line.split(' ').list()
    expect log_in(words[0]).get(words[1]).body == words[2]
  }
}
