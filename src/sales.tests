// Where a day, a week and the eight weeks end. A request takes about a tenth of a second on the
// scene's clock, so these look one second to either side.
import keys
import time
import server/scenarios { checkpoint, day, move_clock }
import ./shop { order, planned, test_keys, with_server }

with scenarios, Keys, keys.KeyChecks = test_keys()

fn moment(text: Str) -> Moment { time.parse(text) else panic("that isn't a time") }

fn set_clock(to: Moment) { move_clock(to - Moment.from_ms(checkpoint().at)) }

// Orders one Fox at each of the times, and returns the design's path.
fn sell_at(times: [Moment]) -> Text {
  ((fox, _), medium) = (shop.two_designs(), shop.add_blank("M", 50))
  for at in times {
    set_clock(at)
    _ = order(fox, medium, 1)
  }

  "/designs/{fox}"
}

test "sales are on different days only if midnight UTC is between them" {
  // At 4 chances in 9, a $6 shirt has to save $7.51. Five shirts do that if the setup costs $7.51
  // and they sold on five days, or $9.39 and they sold on four.
  (first, second, least_setup_cents) = each(
    ("2027-06-01T23:59:59Z", "2027-06-02T00:00:01Z", 751),
    ("2027-06-02T00:00:01Z", "2027-06-02T23:59:59Z", 939),
  )

  with_server(() => {
    earlier = [24, 17, 10].map(days => moment(second) - day * days)
    fox = sell_at(earlier + [moment(first), moment(second)])
    shop.set(fox, "setup_cents", least_setup_cents - 1)
    expect planned() == ["Fox: 5 M"]
    shop.set(fox, "setup_cents", least_setup_cents)
    expect planned() == ["Fox: 5+1 M"]
  })
}

// Neither midnight nor a Monday, since weeks are counted back from the present.
const turning_point: Str = "2027-06-03T14:30:00Z"

// Sells a Fox at each of four ages, in days. Returns whether an extra copy is planned a second
// before the sales reach those ages, and a second after.
fn is_printed_ahead_around(ages: [Int; 4]) -> (Bool, Bool) {
  _ = sell_at(ages.map(days => moment(turning_point) - day * days))
  (is_printed_ahead_at(moment(turning_point) - 1s), is_printed_ahead_at(moment(turning_point) + 1s))
}

fn is_printed_ahead_at(at: Moment) -> Bool {
  set_clock(at)
  plan = planned()
  expect plan == ["Fox: 4 M"] or plan == ["Fox: 4+1 M"]
  plan == ["Fox: 4+1 M"]
}

test "a sale moves into a week of its own only when it's a whole number of weeks old" {
  ages = each([24, 17, 7, 1], [49, 45, 10, 3])
  with_server(() => { expect is_printed_ahead_around(ages) == (false, true) })
}

test "a seller stops being steady when its last sale is two weeks old" {
  with_server(() => {
    expect is_printed_ahead_around([38, 31, 24, 14]) == (true, false)
  })
}

test "a sale counts until it's eight weeks old" {
  with_server(() => {
    expect is_printed_ahead_around([56, 17, 10, 3]) == (true, false)
  })
}

test "if the clock is put back, a sale isn't counted until its time comes again" {
  with_server(() => {
    expect is_printed_ahead_around([24, 17, 10, 0]) == (false, true)
  })
}

test "a bulk order thins out the saving until it's eight weeks old" {
  with_server(() => {
    _ = sell_at([24, 17, 10, 3].map(days => moment(turning_point) - day * days))
    set_clock(moment(turning_point) - day * 56)
    _ = order(1, shop.add_blank("L", 0), 100)
    expect not is_printed_ahead_at(moment(turning_point) - 1s)
    expect is_printed_ahead_at(moment(turning_point) + 1s)
  })
}
