// A brand for playing whole campaigns on the real server, with its hourly reviews.
import server/scenarios { wait }
import ./scenes { Bank, new_bank, with_server_from_midnight }

// It has 100 readers who open a page at 09:00 every day, and the first 30 are students. The scene
// begins at the start of day 0.
pub fn with_brand(scene: fn(Bank)) {
  with_server_from_midnight(() => {
    bank = new_bank("north")
    _ = bank.add_posts(30)
    bank.add_regulars("reader", 100, [])
    for i in 0..30 { bank.add_reader("reader-{i}", ["students"]) }
    scene(bank)
  })
}

// Plays whole days, and returns how often the offer was shown on each.
pub fn play(bank: Bank, days: Size, id: Str) -> List<Int> {
  List.filled_by(days, _ => {
    before = bank.delivered(id)
    wait(9h)
    bank.visit_all("reader", 100)
    wait(15h)
    bank.delivered(id) - before
  })
}

// Has every reader open a page, and returns the numbers of those whose page had the offer.
pub fn who_sees(bank: Bank, id: Str) -> List<Int> {
  List.filled_by(100, i => Int(i)).filter(i => bank.load(bank.visit("reader-{i}"), 1).contains(id))
}
